test "a reader can find the second member from the end of the file" {
  zip = zipped([Member { name: "a", contents: "é" }, Member { name: "b", contents: "123456789" }])
  end = zip.size - 22
  expect zip.le32(end) == 0x06054b50 and zip.le16(end + 10) == 2
  entry = Int(try zip.le32(end + 16)) + 47
  expect zip.le32(entry) == 0x02014b50 and zip.le32(entry + 16) == 0xcbf43926
  expect zip.le32(entry + 20) == 9 and zip[entry + 46] == 'b'
  header = Int(try zip.le32(entry + 42))
  expect zip.le32(header) == 0x04034b50 and zip[header + 30..].starts_with("b123456789")
}
