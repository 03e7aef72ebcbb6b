// A comment, and the cells that hold it. All cells have one size, so the array can count its room
// in cells and move them without reading them, however long a comment is.
import bytes { Bytes }

// A comment's permanent link. Comments are numbered in the order that they're posted.
pub type Id = u32 where it >= 1

// A reply that quotes its parent has no copy of the words, which would outlive their erasure.
pub data Comment { id: Id, depth: u32, body: Body, status: Status = :posted, quotes: Bool = false }

// A removed comment stays in its place, so that its link and its replies still have one.
pub type Status = posted | edited | removed

pub fn Comment.edited(self, text: Str) -> Comment {
  claim result.id == @id and result.depth == @depth and result.body.parent == @body.parent
  claim result.status == :edited and result.body.author == @body.author and result.body.text == text
  claim result.quotes == @quotes

  Comment { ..self, body: Body { ..@body, text }, status: :edited }
}

pub fn Comment.removed(self) -> Comment {
  claim result.id == @id and result.depth == @depth and result.body.parent == @body.parent
  claim result.status == :removed and result.body.author.is_empty() and result.body.text.is_empty()
  claim not result.quotes

  Comment { ..self, body: Body { ..@body, author: "", text: "" }, status: :removed, quotes: false }
}

// A plain comment that's as it was posted has no mark, which is how the first releases wrote them.
// No command writes mark 5, since a removal drops the quotation. It's here so that every Comment
// has cells of its own, and `comment_reads_back` needs no exception.
table mark_of(status: Status, quotes: Bool) -> List<u8> {
  :posted  | false => []
  :edited  | false => [1]
  :removed | false => [2]
  :posted  | true  => [3]
  :edited  | true  => [4]
  :removed | true  => [5]
}

// Returns a comment's status, and whether it quotes.
fn read_mark(mark: [u8]) -> (Status, Bool)? {
  match mark {
    [] => (:posted, false)
    [1] => (:edited, false)
    [2] => (:removed, false)
    [3] => (:posted, true)
    [4] => (:edited, true)
    [5] => (:removed, true)
    else => none
  }
}

// A comment with no parent opens a discussion.
pub data Body { parent: Id?, author: Text, text: Text }
Body is Bytes { is_saved = true }

// A comment that has yet to be posted, and so has no id or depth.
pub data Draft { body: Body, quotes: Bool = false }

pub fn Draft.posted(take self, id: Id, depth: u32) -> Comment {
  claim result.id == id and result.depth == depth and result.status == :posted
  claim result.body == @body and result.quotes == @quotes

  Comment { id, depth, body: @body, quotes: @quotes }
}

pub const cell_size = 64

// The first byte has two flags and the size of the payload that follows it. Together, a comment's
// payloads spell its id, its depth, its body and then its mark.
pub data Cell { bytes: [u8; cell_size] }

const first_flag: u8 = 0x80
const last_flag: u8 = 0x40
const size_mask: u8 = 0x3f
const max_payload = cell_size - 1
const head_size = 8

// What a comment's first cell says about it.
pub data Head { id: u32, depth: u32 }

// Returns none unless this is a comment's first cell.
pub fn Cell.head(self) -> Head? {
  if (@bytes[0] & first_flag) == 0 { return none }
  Head { id: @bytes.load_le32(1), depth: @bytes.load_le32(5) }
}

pub fn Cell.is_last(self) -> Bool { (@bytes[0] & last_flag) != 0 }

// A removed comment always fits in one cell, so the rest of a long comment needn't be read.
pub fn Cell.is_removed_comment(self) -> Bool { join([self])?.status == Status.removed }

fn Cell.payload(self) -> [u8] { @bytes[1..1 + Int(@bytes[0] & size_mask)] }

// The first cell is marked as the first, the last as the last, and no others are.
pub spec fn is_one_comment(cells: [Cell]) -> Bool {
  cells.size > 0 and every at, cell in cells {
    (cell.head() is not none) == (at == 0) and cell.is_last() == (at == cells.size - 1)
  }
}

spec fn payloads(cells: [Cell]) -> [u8] { cells.flat_map(cell => cell.payload()) }

pub spec fn spells(cells: [Cell], comment: Comment) -> Bool {
  opaque

  (spelled, mark) = (payloads(cells), mark_of(comment.status, comment.quotes))
  body_end = spelled.size - mark.size
  is_one_comment(cells)
    and body_end >= head_size
    and cells[0].head() == Head { id: comment.id, depth: comment.depth }
    and little_endian(spelled[..4]) == comment.id
    and little_endian(spelled[4..head_size]) == comment.depth
    and bytes.spells(spelled[head_size..body_end], comment.body)
    and spelled[body_end..] == mark
}

// Any comment reads back from its cells.
pub proof fn comment_reads_back(comment: Comment) { claim join(cut(comment)) == comment }

fn Cell.of(payload: [u8], is_first: Bool, is_last: Bool) -> Cell {
  require payload.size <= max_payload
  claim result.payload() == payload
  claim (result.head() is not none) == is_first and result.is_last() == is_last
  claim if is_first and payload.size >= head_size {
    result.head() == Head { id: payload.load_le32(0), depth: payload.load_le32(4) }
  }

  var cell = Cell { bytes: [0; cell_size] }
  cell.bytes[0] = u8(payload.size)
  if is_first { cell.bytes[0] |= first_flag }
  if is_last { cell.bytes[0] |= last_flag }
  cell.bytes[1..1 + payload.size].copy_from(payload)
  cell
}

pub fn cut(comment: Comment) -> List<Cell> {
  claim is_one_comment(result)
  claim result[0].head() == Head { id: comment.id, depth: comment.depth }
  claim spells(result, comment)

  var spelled = List<u8>()
  spelled.put_le32(comment.id)
  spelled.put_le32(comment.depth)
  bytes.encode_to(comment.body, edit spelled)
  spelled.extend(mark_of(comment.status, comment.quotes))

  var cells = List<Cell>(), start = 0
  while start < spelled.size {
    invariant 0 <= start <= spelled.size and (start == 0) == cells.is_empty()
    invariant payloads(cells) == spelled[..start]
    invariant cells.is_empty() or cells[0].head() == Head { id: comment.id, depth: comment.depth }
    invariant every at, cell in cells {
      (cell.head() is not none) == (at == 0)
        and cell.is_last() == (at == cells.size - 1 and start == spelled.size)
    }

    end = min(start + max_payload, spelled.size)
    cells.push(Cell.of(spelled[start..end], start == 0, end == spelled.size))
    start = end
  }

  cells
}

// Returns none unless the cells are exactly one comment.
pub fn join(cells: [Cell]) -> Comment? {
  claim if result is some(comment) {
    is_one_comment(cells) and cells[0].head() == Head { id: comment.id, depth: comment.depth }
  }

  claim every comment: Comment {
    if spells(cells, comment) { result == comment }
  }

  var spelled = List<u8>()
  for at, cell in cells {
    invariant spelled == payloads(cells[..at])

    if (cell.head() is not none) != (at == 0) { return none }
    if cell.is_last() != (at == cells.size - 1) { return none }
    spelled.extend(cell.payload())
  }

  if spelled.size < head_size { return none }
  head = try cells[0].head()
  var body_end = head_size
  body = try bytes.try_decode_at<Body>(spelled, edit body_end)
  (status, quotes) = try read_mark(spelled[body_end..])
  Comment { id: try Id.of(head.id), depth: head.depth, body, status, quotes }
}
