Try the archive.