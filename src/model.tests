// A slow and obvious inventory, written from SPEC.md. It keeps no counts and no free identifiers,
// and uses none of the real code.

// There are few of these, so that operations often meet.
pub type Tag = a | b | c | d
pub type Word = p | q | r | s | t | u | v | w

pub type Field = host | model | location

pub type Operation =
  | put(Tag, Word, Word, Word)
  | del(Tag)
  | get(Tag)
  | find(Word)
  | list
  | assets
  | assets_naming(Word, Field?)
  | rename(Word, Word, Field?)
  | retag(Tag, Tag)
  | compact

// The answers to these show all that a table holds.
pub const show_table: List<Operation> = [:list, :assets, :get(:a), :get(:b), :get(:c), :get(:d)]

pub fn Operation.line(self) -> Text {
  match self {
    :put(tag, host, model, location) => "put|{tag.name}|{host.name}|{model.name}|{location.name}\n"
    :del(tag) => "del|{tag.name}\n"
    :get(tag) => "get|{tag.name}\n"
    :find(word) => "find|{word.name}\n"
    :list => "list\n"
    :assets => "assets\n"
    :assets_naming(word, field) => "assets|{word.name}{suffix(field)}\n"
    :rename(word, new_word, field) => "rename|{word.name}|{new_word.name}{suffix(field)}\n"
    :retag(tag, new_tag) => "retag|{tag.name}|{new_tag.name}\n"
    :compact => "compact\n"
  }
}

pub fn input_for(operations: [Operation]) -> Text {
  operations.map(operation => operation.line()).join("")
}

fn suffix(field: Field?) -> Text {
  if field is some(given) { "|{given.name}" } else { "" }
}

// What one field of one asset holds.
pub data Cell { tag: Tag, id: Int, word: Word }

// Every asset's three cells, in the order of `Field`.
pub data Model { cells: List<Cell> = [] }

pub fn Model.answer(edit self, operation: Operation) -> Text {
  match operation {
    :put(tag, host, model, location) => @put(tag, [host, model, location])
    :del(tag) => {
      if not @cells.any(cell => cell.tag == tag) { return "error missing\n" }
      @cells.retain(cell => cell.tag != tag)
      "ok\n"
    }
    :get(tag) => {
      words = @cells.filter(cell => cell.tag == tag).map(cell => cell.word.name)
      if words.is_empty() { "error missing\n" } else { "{words.join("|")}\n" }
    }
    :find(word) => {
      found = @cells.first_where(cell => cell.word == word) else return "error missing\n"
      @symbol_line(found)
    }
    :list => {
      var lines = @cells.sorted_by(cell => cell.id).map(cell => @symbol_line(cell))
      lines.dedup()
      "{lines.join("")}end\n"
    }
    :assets => @asset_lines(@cells.map(cell => cell.tag))
    :assets_naming(word, field) => {
      tags = @places_of(word, field).map(at => @cells[at].tag)
      if tags.is_empty() { "error missing\n" } else { @asset_lines(tags) }
    }
    :rename(word, new_word, field) => @rename(word, new_word, field)
    :retag(tag, new_tag) => @retag(tag, new_tag)
    :compact => "ok\n"
  }
}

pub fn Model.answer_all(edit self, operations: [Operation]) -> Text {
  operations.map(operation => @answer(operation)).join("")
}

// The positions of the cells that name the word, in this field if there is one.
fn Model.places_of(self, word: Word, field: Field?) -> List<Int> {
  List.filled_by(@cells.size, at => at).filter(at => {
    @cells[at].word == word and (field is none or field == Field.all[at % 3])
  })
}

fn Model.asset_lines(self, tags: [Tag]) -> Text {
  lines = Tag.all.filter(tag => tags.has(tag)).map(tag => {
    words = @cells.filter(cell => cell.tag == tag).map(cell => cell.word.name)
    "{tag.name}|{words.join("|")}\n"
  })

  "{lines.join("")}end\n"
}

fn Model.put(edit self, tag: Tag, words: [Word]) -> Text {
  var added = List<Cell>()
  for word in words {
    seen = @cells + added
    var id = 1
    while seen.any(cell => cell.id == id) { id += 1 }
    if seen.first_where(cell => cell.word == word) is some(known) { id = known.id }
    added.push(Cell { tag, id, word })
  }

  @cells = @cells.filter(cell => cell.tag != tag) + added
  "ok {added[0].id} {added[1].id} {added[2].id}\n"
}

fn Model.rename(edit self, word: Word, new_word: Word, field: Field?) -> Text {
  places = @places_of(word, field)
  first = places.first() else return "error missing\n"
  if word == new_word { return "ok {@cells[first].id} 0\n" }

  var id = 1
  while @cells.any(cell => cell.id == id) { id += 1 }
  if places == @places_of(word, none) { id = @cells[first].id }
  if @cells.first_where(cell => cell.word == new_word) is some(known) { id = known.id }
  for at in places {
    @cells[at] = Cell { tag: @cells[at].tag, id, word: new_word }
  }

  "ok {id} {places.size}\n"
}

fn Model.retag(edit self, tag: Tag, new_tag: Tag) -> Text {
  if not @cells.any(cell => cell.tag == tag) { return "error missing\n" }
  if new_tag != tag and @cells.any(cell => cell.tag == new_tag) { return "error taken\n" }
  for edit cell in @cells {
    if cell.tag == tag { cell.tag = new_tag }
  }

  "ok\n"
}

fn Model.symbol_line(self, of: Cell) -> Text {
  "{of.id}|{@cells.count(cell => cell.id == of.id)}|{of.word.name}\n"
}
