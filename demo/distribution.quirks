0bda:0150-015f  +no_autosuspend
