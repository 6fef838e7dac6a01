Jan  1 01:00:05 kernel: EXT4-fs warning: no space left on device
