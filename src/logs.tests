test "logs are recognized, even once they're rotated" {
  for path in [
    "app.log", "var/APP.LOG", "app.log.1", "app.log-2009-03-01.gz", "app.log.old", "nohup.out",
    "www/error_log", "logs/server.out", "var/log/old/messages.2",
    "logs/localhost_access_log.2009-03-01.txt",
  ] {
    expect has_log_name(path)
  }
}

test "a file that's only near a log, or named like one, isn't one" {
  for path in [
    "", "catalog", "log4j.properties", "app.log.conf", "bin/a.out", "bin/rotate_log",
    "logs/rotate.conf", "logs/clean.sh", "logs/paths.txt", "log/run", "blogs/a.out", "logs/2009",
    "login/messages",
  ] {
    expect not has_log_name(path)
  }
}

test "a log is still one under each compressor's extension" {
  extension = each("gz", "Z", "bz2", "xz", "zst", "zip", "lz4", "lzma", "lz", "lzo")
  expect has_log_name("app.log.1.{extension}")
  expect not has_log_name("app.conf.{extension}")
}
