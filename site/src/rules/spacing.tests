expect rises(2800, 14) == List.filled(14, 200)
expect rises(1002, 4) == [250, 251, 250, 251]
expect rises(1003, 4) == [250, 251, 251, 251]
expect levels([250, 251, 250]) == [250, 501, 751]
expect stations(1_000_000, 4) == [0, 250_000, 500_000, 750_000, 1_000_000]
expect stations(1_000_000, 3) == [1, 333_334, 666_667, 1_000_000]
