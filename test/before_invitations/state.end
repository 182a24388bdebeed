
3942343975 7660 12 2 4082
