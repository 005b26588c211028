# A database in a 4 GB virtual machine.
#     from               to           length page permissions
guest 0x400000           0x1000000    4M     4K   r-x  # code
guest 0x7f0000000000     0x40000000   2G     4K   rw-  # buffer pool
guest 0x7ffffff00000     0x2000000    1M     4K   rw-  # stack
guest 0xffffffff80000000 0x4000000    16M    2M   r-x  # kernel

host  0x0                0x100000000  2G     4K   rwx
host  0x80000000         0x200000000  1022M  2M   rwx
host  0xbfe00000         0x300000000  2M     2M   r--  # shared with another guest
host  0xc0000000         0x240000000  1G     1G   rwx

tables 0x8000000
