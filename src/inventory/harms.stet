// What must never happen, as a user would see it. Each is proved from promises.stet, so that a
// mistake there would show.
part of inventory

// The harm to rule out: someone checks the list of assets, and the rename then misses one of those,
// or changes one that wasn't there.
pub proof fn changes_what_was_listed(
  before: Inventory,
  after: Inventory,
  rename: Rename,
  renamed: Renamed,
  tag: [u8],
) {
  require is_right_rename(before, after, rename, :renamed(renamed))
  require rename.new_label != rename.selector.label
  claim before.list_assets(rename.selector) succeeds
  claim if before.list_assets(rename.selector) returns listed and before.get(tag) returns was {
    after.get(tag) returns now and (now != was) == any asset in listed { asset.tag == tag }
  }
}

// The harm to rule out: a retag, whatever its answer, loses or doubles a machine, or changes what
// one reads back or what `list` and `find` answer.
pub proof fn retag_loses_nothing(
  before: Inventory,
  after: Inventory,
  tag: [u8],
  new_tag: [u8],
  answer: Answer,
  text: [u8],
) {
  require is_right_retag(before, after, tag, new_tag, answer)
  require answer is :retagged or identical(after, before)
  claim if before.get(text) returns labels {
    after.get(if text == tag and answer is :retagged { new_tag } else { text }) returns labels
  }

  claim if answer is :retagged and new_tag != tag { after.get(tag) fails :missing }
  claim after.assets.size == before.assets.size
  claim after.list() == before.list()
  claim if before.find(text) returns symbol { after.find(text) returns symbol }
  claim if before.find(text) fails reason { after.find(text) fails reason }
}
