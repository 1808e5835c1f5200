–¡­¥אqÝÜtטk	js6פד‰`üב•¾\ֹJװץ•€¯c