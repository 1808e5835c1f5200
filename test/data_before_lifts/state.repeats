ï≤∞zø€±êKå@†Ò2m‡S£∞ÃÉ‚5|¬Ïì>eI•i…ó