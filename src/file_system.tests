const mounts = """
  31 25 0:26 / /dev/shm rw,nosuid,nodev shared:4 - tmpfs tmpfs rw,inode64
  22 1 254:0 / / rw,relatime shared:1 - ext4 /dev/vda rw
  40 22 0:40 / /my\\040tmp rw - ramfs none rw
  41 22 0:41 / /srv rw - tmpfs tmpfs rw
  42 41 259:18 /@srv /srv rw shared:7 master:2 - btrfs /dev/nvme0n1p2 rw
  """

test "a folder is on the last mount at the nearest place above it" {
  (path, kind) = each(
    ("/var/tmp/a", "ext4"),
    ("/dev/shm/a", "tmpfs"),
    ("/dev/shmoo", "ext4"),
    ("/my tmp/a", "ramfs"),
    ("/srv/a", "btrfs"),
  )
  expect find_mount(mounts, path)?.kind == kind
}
