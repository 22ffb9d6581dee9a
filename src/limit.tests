expect body_size(3, 4) == 7
expect body_size(system.no_limit - 1, 3) == system.no_limit

expect room_left(10, taken: 4) == 6
expect room_left(10, taken: 12) == 0
expect room_left(system.no_limit, taken: system.no_limit) == system.no_limit
