# tokenswap

A Stet package that moves tokens to their target nodes using only swaps along a graph's edges, and packs the swaps into rounds that can run together.
