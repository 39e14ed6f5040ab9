// Writes a zip file with no compression, as sections 4.3.7 to 4.3.16 of PKWARE's APPNOTE describe.
import crc

pub data Member { name: Text, contents: Text }

const version: u16 = 20

// This is 1 January 1980, the earliest date that a zip file can have.
const date: u16 = 0x21

pub fn zipped(members: [Member]) -> List<u8> {
  var archive = List<u8>(), directory = List<u8>()
  for member in members {
    directory.extend(directory_entry(member, archive.size))
    archive.put_le32(0x04034b50)
    archive.extend(description(member))
    archive.extend(member.name)
    archive.extend(member.contents)
  }

  concat([archive, directory, ending(members.size, directory.size, archive.size)])
}

// The fields that both a member's header and its entry in the directory have.
fn description(member: Member) -> List<u8> {
  var fields = List<u8>()
  fields.put_le16(version)
  fields.grow_by(6, 0)  // There are no flags, no compression and no time of day.
  fields.put_le16(date)
  fields.put_le32(crc.crc32(0, member.contents))
  fields.put_le32(u32(member.contents.size))
  fields.put_le32(u32(member.contents.size))
  fields.put_le16(u16(member.name.size))
  fields.put_le16(0)  // There's no extra field.
  fields
}

fn directory_entry(member: Member, offset: Int) -> List<u8> {
  var entry = List<u8>()
  entry.put_le32(0x02014b50)
  entry.put_le16(version)
  entry.extend(description(member))
  entry.grow_by(10, 0)  // There's no comment, disk number or attribute.
  entry.put_le32(u32(offset))
  entry.extend(member.name)
  entry
}

fn ending(count: Int, directory_size: Int, directory_offset: Int) -> List<u8> {
  var record = List<u8>()
  record.put_le32(0x06054b50)
  record.grow_by(4, 0)  // It's all on the first disk.
  record.put_le16(u16(count))
  record.put_le16(u16(count))
  record.put_le32(u32(directory_size))
  record.put_le32(u32(directory_offset))
  record.put_le16(0)  // There's no comment.
  record
}
