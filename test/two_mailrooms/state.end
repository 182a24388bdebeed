
1230954953 7568 6 3 6901

