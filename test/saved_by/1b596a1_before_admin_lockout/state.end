
134677028 4241 5 3 3942

