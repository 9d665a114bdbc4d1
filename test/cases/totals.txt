nodes 20
steps 1
work 1_000_000_000_000_000_000 wait all
