const mounts = """
  31 25 0:26 / /dev/shm rw,nosuid,nodev shared:4 - tmpfs tmpfs rw,inode64
  22 1 254:0 / / rw,relatime shared:1 - ext4 /dev/vda rw
  40 22 0:40 / /my\\040tmp rw - ramfs none rw
  41 22 0:41 / /srv rw - tmpfs tmpfs rw
  42 41 259:18 /@srv /srv rw shared:7 master:2 - btrfs /dev/nvme0n1p2 rw
  """

test "a folder is on the last mount at the nearest place above it" {
  (path, kind) = each(
    ("/var/tmp/a", "ext4"),
    ("/dev/shm/a", "tmpfs"),
    ("/dev/shmoo", "ext4"),
    ("/my tmp/a", "ramfs"),
    ("/srv/a", "btrfs"),
  )
  expect find_mount(mounts, path)?.kind == kind
}

test "only the exclusive locks on this file system count, and those that are waited for" {
  locks = """
    1: FLOCK  ADVISORY  WRITE 9337 103:12:11 0 EOF
    2: POSIX  ADVISORY  READ 9338 103:12:12 128 128
    3: OFDLCK ADVISORY  READ -1 103:12:13 0 EOF
    3: -> OFDLCK ADVISORY  WRITE -1 103:12:13 0 EOF
    4: POSIX  ADVISORY  WRITE 412 00:1a:14 0 EOF
    """
  expect find_mount(mounts, "/srv/a")?.find_locks(locks) == Set.of([11, 13])
}
