# A small server handles two requests.
alloc 0x1000 4096 load_config

begin request
alloc 0x2000 48 new_session
alloc 0x3000 120 parse_header
alloc 0x3100 64 parse_header
alloc 0x4000 256 format_reply
alloc 0x4100 30 format_reply
free 0x4100
realloc 0x4000 0x4200 512 format_reply
free 0x4200
free 0x3000
free 0x3100
alloc 0x5000 200 cache_entry
end request

begin request
alloc 0x2100 48 new_session
free 0x2000
alloc 0x3000 90 parse_header
alloc 0x3100 33 parse_header
free 0x3000
alloc 0x5100 340 cache_entry
free 0x5000
free 0x3100
end request

free 0x2100
