12 blocks from 5 sites, and 2 operations

             heap calls  peak bytes
as traced            22       4,840
as proposed          10       5,436
change              -12        +596

proposed  bytes  for
pool         96  new_session
stack       512  format_reply
arena       192  parse_header

parse_header
  4 blocks, 8 heap calls, peak of 184 bytes
  stack  rejected: spoiled by 2 blocks
           line 13 frees the block from line 6 while the one from line 7 is live
           line 23 frees the block from line 21 while the one from line 22 is live
  pool   rejected: spoiled by 3 blocks
           line 7 allocates 64 bytes, where the usual size is 120 bytes
           line 21 allocates 90 bytes, where the usual size is 120 bytes
           line 22 allocates 33 bytes, where the usual size is 120 bytes
  arena  PROPOSED: saves 6 heap calls, takes 192 bytes (8 extra), released at the end of 'request'

format_reply
  3 blocks, 6 heap calls, peak of 512 bytes
  stack  PROPOSED: saves 4 heap calls, takes 512 bytes (0 extra)
  pool   rejected: spoiled by 2 blocks
           line 9 allocates 30 bytes, where the usual size is 256 bytes
           line 11 allocates 512 bytes, where the usual size is 256 bytes
  arena  fits: saves 4 heap calls, takes 800 bytes (288 extra), released at the end of 'request'

new_session
  2 blocks, 4 heap calls, peak of 96 bytes
  stack  rejected: spoiled by 1 block
           line 20 frees the block from line 5 while the one from line 19 is live
  pool   PROPOSED: saves 2 heap calls, takes 96 bytes (0 extra), for blocks of 48 bytes
  arena  rejected: spoiled by 2 blocks
           line 16 ends 'request' from line 4, but the block from line 5 is live until line 20
           line 27 ends 'request' from line 18, but the block from line 19 is live until line 29

cache_entry
  2 blocks (1 never freed), 3 heap calls, peak of 540 bytes
  stack  rejected: spoiled by 1 block
           line 25 frees the block from line 15 while the one from line 24 is live
  pool   rejected: spoiled by 1 block
           line 24 allocates 340 bytes, where the usual size is 200 bytes
  arena  rejected: spoiled by 2 blocks
           line 16 ends 'request' from line 4, but the block from line 15 is live until line 25
           line 27 ends 'request' from line 18, but the block from line 24 is never freed

load_config
  1 block (1 never freed), 1 heap call, peak of 4,096 bytes
  stack  fits: saves nothing, takes 4,096 bytes (0 extra)
  pool   fits: saves nothing, takes 4,096 bytes (0 extra), for blocks of 4,096 bytes
  arena  rejected: spoiled by 1 block
           line 2 allocates a block that no operation owns
