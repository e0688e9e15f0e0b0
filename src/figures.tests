expect mean([0.001, 0.002]) == 0.002
expect mean([0.001, 0.001, 0.002]) == 0.001
expect std_dev([2, 4, 4, 4, 5, 5, 7, 9]) == 2
expect std_dev([0, 0.001]) == 0.001
expect std_dev([9_999.999, 9_999.999, 9_999.999]) == 0
