# Two aisles that cross, with docks on the left and packing on the right.
floor 64 32

rack 11 1 16 3
rack 11 7 16 3
rack 37 1 16 3
rack 37 7 16 3
rack 11 22 16 3
rack 11 28 16 3
rack 37 22 16 3
rack 37 28 16 3

zone DOCK-1 1 3 7 7
zone DOCK-2 1 22 7 7
zone WEST-2 9 13 9 6
zone WEST-1 19 13 9 6
zone CROSS 29 13 6 6
zone EAST-1 36 13 9 6
zone EAST-2 46 13 9 6
zone NORTH 29 2 6 10
zone SOUTH 29 20 6 10
zone PACK 56 9 7 14
