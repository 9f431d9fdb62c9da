// A slow and obvious inventory, written from SPEC.md. It keeps no counts and no free identifiers,
// and uses none of the real code.

// There are few of these, so that operations often meet.
pub type Tag = a | b | c | d
pub type Word = p | q | r | s | t | u | v | w

pub type Column = host | model | location

pub type Operation =
  | put(Tag, Word, Word, Word)
  | del(Tag)
  | get(Tag)
  | find(Word)
  | list
  | assets
  | assets_naming(Word, Column?)
  | rename(Word, Word, Column?)
  | retag(Tag, Tag)
  | compact

pub fn Operation.line(self) -> Text {
  match self {
    :put(tag, host, model, location) => "put|{tag.name}|{host.name}|{model.name}|{location.name}\n"
    :del(tag) => "del|{tag.name}\n"
    :get(tag) => "get|{tag.name}\n"
    :find(word) => "find|{word.name}\n"
    :list => "list\n"
    :assets => "assets\n"
    :assets_naming(word, column) => "assets|{word.name}{suffix(column)}\n"
    :rename(word, new_word, column) => "rename|{word.name}|{new_word.name}{suffix(column)}\n"
    :retag(tag, new_tag) => "retag|{tag.name}|{new_tag.name}\n"
    :compact => "compact\n"
  }
}

fn suffix(column: Column?) -> Text {
  if column is some(given) { "|{given.name}" } else { "" }
}

pub data Field { tag: Tag, id: Int, word: Word }

// Every asset's three fields, in order.
pub data Model { fields: List<Field> = [] }

pub fn Model.answer(edit self, operation: Operation) -> Text {
  match operation {
    :put(tag, host, model, location) => @put(tag, [host, model, location])
    :del(tag) => {
      if not @fields.any(field => field.tag == tag) { return "error missing\n" }
      @fields.retain(field => field.tag != tag)
      "ok\n"
    }
    :get(tag) => {
      words = @fields.filter(field => field.tag == tag).map(field => field.word.name)
      if words.is_empty() { "error missing\n" } else { "{words.join("|")}\n" }
    }
    :find(word) => {
      found = @fields.first_where(field => field.word == word) else return "error missing\n"
      @symbol_line(found)
    }
    :list => {
      var lines = @fields.sorted_by(field => field.id).map(field => @symbol_line(field))
      lines.dedup()
      "{lines.join("")}end\n"
    }
    :assets => @asset_lines(@fields.map(field => field.tag))
    :assets_naming(word, column) => {
      tags = @places_of(word, column).map(at => @fields[at].tag)
      if tags.is_empty() { "error missing\n" } else { @asset_lines(tags) }
    }
    :rename(word, new_word, column) => @rename(word, new_word, column)
    :retag(tag, new_tag) => @retag(tag, new_tag)
    :compact => "ok\n"
  }
}

// The positions of the fields that name the word, in this column if there is one.
fn Model.places_of(self, word: Word, column: Column?) -> List<Int> {
  List.filled_by(@fields.size, at => at).filter(at => {
    @fields[at].word == word and (column is none or column == Column.all[at % 3])
  })
}

fn Model.asset_lines(self, tags: [Tag]) -> Text {
  lines = Tag.all.filter(tag => tags.has(tag)).map(tag => {
    words = @fields.filter(field => field.tag == tag).map(field => field.word.name)
    "{tag.name}|{words.join("|")}\n"
  })

  "{lines.join("")}end\n"
}

fn Model.put(edit self, tag: Tag, words: [Word]) -> Text {
  var added = List<Field>()
  for word in words {
    seen = @fields + added
    var id = 1
    while seen.any(field => field.id == id) { id += 1 }
    if seen.first_where(field => field.word == word) is some(known) { id = known.id }
    added.push(Field { tag, id, word })
  }

  @fields = @fields.filter(field => field.tag != tag) + added
  "ok {added[0].id} {added[1].id} {added[2].id}\n"
}

fn Model.rename(edit self, word: Word, new_word: Word, column: Column?) -> Text {
  places = @places_of(word, column)
  first = places.first() else return "error missing\n"
  if word == new_word { return "ok {@fields[first].id} 0\n" }

  var id = 1
  while @fields.any(field => field.id == id) { id += 1 }
  if places == @places_of(word, none) { id = @fields[first].id }
  if @fields.first_where(field => field.word == new_word) is some(known) { id = known.id }
  for at in places {
    @fields[at] = Field { tag: @fields[at].tag, id, word: new_word }
  }

  "ok {id} {places.size}\n"
}

fn Model.retag(edit self, tag: Tag, new_tag: Tag) -> Text {
  if not @fields.any(field => field.tag == tag) { return "error missing\n" }
  if new_tag != tag and @fields.any(field => field.tag == new_tag) { return "error taken\n" }
  for edit field in @fields {
    if field.tag == tag { field.tag = new_tag }
  }

  "ok\n"
}

fn Model.symbol_line(self, of: Field) -> Text {
  "{of.id}|{@fields.count(field => field.id == of.id)}|{of.word.name}\n"
}
