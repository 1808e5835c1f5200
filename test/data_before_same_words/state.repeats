M±j“ßC¦Ë’¼31Ãç_Öa£Ž6‚oÐ¾ÐÕ]#
4T`