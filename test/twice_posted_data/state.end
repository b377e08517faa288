
3588328427 6691 15 2 4897
