// Shares the copies out among the colleagues that their names give.
import unicode
import ./families { Lineage }
import ./findings { Concern }
import ./folders { is_inside }
import ./survey { CopiedFolder, Member, Survey }

// A tool may name a device or an account, and one colleague may have several.
pub type Aliases { colleague_by_key: Map<Text, Text> }

pub table AliasProblem | message: Str {
  malformed            | "expected DEVICE=NAME"
  repeated             | "that device already has an alias"
}

// Who a report is for. It's for everyone if `reader` is none.
pub data Audience { aliases: Aliases, reader: Text? }

pub data Item { path: Text, lineage: Lineage, concern: Concern, dependents: Int = 0 }

// `name` is none for the copies whose names give no colleague.
pub data Worklist { name: Text?, copy_count: Int = 0, items: List<Item> = [] }

pub fn Aliases.new() -> Aliases { Aliases { colleague_by_key: Map() } }

pub fn Aliases.add(edit self, definition: Str) {
  (device, some(name)) = definition.cut_last('=') else fail AliasProblem.malformed
  if device.is_blank() or name.is_blank() { fail AliasProblem.malformed }

  key = unicode.name_key(device)
  if @colleague_by_key.has(key) { fail AliasProblem.repeated }

  // An alias of an alias is followed to its end, or a list could have a name that `--for` takes for
  // someone else's.
  colleague = @colleague(name)
  for _, edit earlier in @colleague_by_key {
    if unicode.name_key(earlier) == key { earlier = colleague }
  }

  @colleague_by_key[key] = colleague
}

fn Aliases.colleague(self, who: Str) -> Text {
  @colleague_by_key.get(unicode.name_key(who)) else unicode.trim(who)
}

fn Aliases.key(self, who: Str) -> Text { unicode.name_key(@colleague(who)) }

// The name on the list that a copy belongs on.
fn Aliases.owner(self, lineage: Lineage) -> Text? {
  claim (result is none) == (lineage.who is none)

  @colleague(try lineage.who)
}

fn key_of(name: Text?) -> Text? { unicode.name_key(try name) }

// A copy that names no colleague concerns every reader, or nobody might ever see it.
pub fn Audience.is_concerned_by(self, lineage: Lineage) -> Bool {
  // **No copy is hidden from its colleague,** whatever the aliases are.
  claim if lineage.conflicts > 0
      and (@reader is none or lineage.who is none or lineage.who == @reader) {
    result
  }

  if @reader is some(name) and lineage.who is some(who) {
    return @aliases.key(who) == @aliases.key(name)
  }

  lineage.is_copy()
}

// The item is a copy that needs attention, or a duplicated folder that couldn't be listed.
pub spec fn needs_attention(found: Survey, item: Item) -> Bool {
  found.families.any(family => family.members.any(member => is_about_member(item, member)))
    or found.copied_folders.any(folder => is_about_folder(item, folder))
}

spec fn is_about_member(item: Item, member: Member) -> Bool {
  item.path == member.path
    and item.lineage == member.lineage
    and item.dependents == member.dependents
    and member.finding is :needs_attention(concern)
    and concern == item.concern
}

spec fn is_about_folder(item: Item, folder: CopiedFolder) -> Bool {
  item.path.bytes == folder.path.bytes + ['/']
    and item.lineage == folder.lineage
    and item.dependents == 0
    and item.concern is :unreadable(reason)
    and folder.listing_failure == reason
}

// The folder is a duplicate, and deleting it would destroy something that's on another list.
spec fn holds_others(found: Survey, folder: CopiedFolder, aliases: Aliases) -> Bool {
  folder.lineage.latest_copy == folder.path and any item: Item {
    needs_attention(found, item)
      and item.lineage.conflicts > 0
      and is_inside(item.path, folder.path)
      and key_of(aliases.owner(item.lineage)) != key_of(aliases.owner(folder.lineage))
  }
}

spec fn is_about_host(item: Item, folder: CopiedFolder) -> Bool {
  item.path.bytes == folder.path.bytes + ['/']
    and item.lineage == folder.lineage
    and item.dependents == 0
    and item.concern is :holds_others
}

// The audience's folders that hold others' copies.
spec fn hosts(found: Survey, audience: Audience) -> [CopiedFolder] {
  found.copied_folders.filter(
    each => audience.is_concerned_by(each.lineage) and holds_others(found, each, audience.aliases)
  )
}

spec fn is_due(found: Survey, audience: Audience, item: Item) -> Bool {
  (needs_attention(found, item) and audience.is_concerned_by(item.lineage))
    or hosts(found, audience).any(folder => is_about_host(item, folder))
}

spec fn attention_count(found: Survey, audience: Audience) -> Int {
  found.families.sum(family => attention_among(family.members, audience))
    + unlisted_among(found.copied_folders, audience)
}

spec fn attention_among(members: [Member], audience: Audience) -> Int {
  members.count(
    each => each.finding is :needs_attention(_) and audience.is_concerned_by(each.lineage)
  )
}

spec fn unlisted_among(folders: [CopiedFolder], audience: Audience) -> Int {
  folders.count(each => each.listing_failure is not none and audience.is_concerned_by(each.lineage))
}

spec fn belongs_on(list: Worklist, item: Item, audience: Audience) -> Bool {
  key_of(list.name) == key_of(audience.aliases.owner(item.lineage))
}

// Returns the lists in order of name, with the nameless one last.
pub fn worklists(found: Survey, audience: Audience) -> List<Worklist> {
  // **Nothing is left off.** All that needs attention and concerns the audience is on a list,
  // and so is each folder of theirs that holds what's on another list.
  claim every item: Item {
    if is_due(found, audience, item) {
      any list in result { list.items.has(item) }
    }
  }

  // **A list has nothing else,** and nothing that's another colleague's.
  claim every list in result {
    every item in list.items {
      is_due(found, audience, item) and belongs_on(list, item, audience)
    }
  }

  // **Nothing is listed twice.**
  claim result.sum(list => list.items.size)
    == attention_count(found, audience) + hosts(found, audience).size

  // **A colleague has one list.**
  claim every later in 0..result.size {
    every earlier in 0..later { key_of(result[earlier].name) != key_of(result[later].name) }
  }

  var lists = empty_lists(found, audience)
  items = due_items(found, audience)
  for at, item in items {
    invariant lists.values().sum(list => list.items.size) == at
    invariant every key, list in lists { key == key_of(list.name) }
    invariant every _, list in lists {
      every each in list.items { items.has(each) and belongs_on(list, each, audience) }
    }

    invariant every done in items[..at] {
      lists.get(key_of(audience.aliases.owner(done.lineage))) is some(list) and list.items.has(done)
    }

    name = audience.aliases.owner(item.lineage)
    edit list = lists.get_or_insert(key_of(name), Worklist { name })
    list.items.push(item)
    if item.concern is :holds_others { list.copy_count += 1 }
  }

  in_order = lists.entry_list().sorted_by(entry => (entry.key is none, entry.key else ""))
  in_order.map(entry => entry.value)
}

fn due_items(found: Survey, audience: Audience) -> List<Item> {
  claim every item: Item { result.has(item) == is_due(found, audience, item) }
  claim result.size == attention_count(found, audience) + hosts(found, audience).size

  items_for(found, audience) + host_items(find_hosts(found, audience))
}

fn host_items(folders: [CopiedFolder]) -> List<Item> {
  claim result.size == folders.size
  claim every item: Item {
    result.has(item) == folders.any(folder => is_about_host(item, folder))
  }

  folders.map(folder => Item {
    path: "{folder.path}/",
    lineage: folder.lineage,
    concern: :holds_others,
  })
}

fn items_for(found: Survey, audience: Audience) -> List<Item> {
  claim every item: Item {
    result.has(item) == (needs_attention(found, item) and audience.is_concerned_by(item.lineage))
  }

  claim result.size == attention_count(found, audience)

  var items = List<Item>()
  for at, family in found.families {
    invariant items.size
      == found.families[..at].sum(done => attention_among(done.members, audience))
    invariant every item: Item {
      items.has(item)
        == (audience.is_concerned_by(item.lineage)
          and found.families[..at].any(
            done => done.members.any(member => is_about_member(item, member))
          ))
    }

    items.append(member_items(family.members, audience))
  }

  items + folder_items(found.copied_folders, audience)
}

fn member_items(members: [Member], audience: Audience) -> List<Item> {
  claim result.size == attention_among(members, audience)
  claim every item: Item {
    result.has(item)
      == (audience.is_concerned_by(item.lineage)
        and members.any(member => is_about_member(item, member)))
  }

  members.filter_map(member => {
    :needs_attention(concern) = member.finding else return none
    if not audience.is_concerned_by(member.lineage) { return none }
    Item { path: member.path, lineage: member.lineage, concern, dependents: member.dependents }
  })
}

// A folder that couldn't be listed may hold anything.
fn folder_items(folders: [CopiedFolder], audience: Audience) -> List<Item> {
  claim result.size == unlisted_among(folders, audience)
  claim every item: Item {
    result.has(item)
      == (audience.is_concerned_by(item.lineage)
        and folders.any(folder => is_about_folder(item, folder)))
  }

  folders.filter_map(folder => {
    reason = try folder.listing_failure
    if not audience.is_concerned_by(folder.lineage) { return none }
    Item { path: "{folder.path}/", lineage: folder.lineage, concern: :unreadable(reason) }
  })
}

// A colleague who's told that nothing needs them will delete their folders, with all that's inside.
fn find_hosts(found: Survey, audience: Audience) -> List<CopiedFolder> {
  claim result == hosts(found, audience)

  aliases = audience.aliases
  owners = owners_by_folder(items_for(found, Audience { aliases, reader: none }), aliases)
  var hosting = List<CopiedFolder>()
  for at, folder in found.copied_folders {
    invariant hosting == found.copied_folders[..at].filter(
      each => audience.is_concerned_by(each.lineage) and holds_others(found, each, audience.aliases)
    )

    is_host = folder.lineage.latest_copy == folder.path
      and has_other_owner(owners, folder.path, key_of(aliases.owner(folder.lineage)))
    prove is_host == holds_others(found, folder, aliases)
    if is_host and audience.is_concerned_by(folder.lineage) { hosting.push(folder) }
  }

  hosting
}

fn has_other_owner(owners: Map<Text, Set<Text?>>, folder: Text, owner: Text?) -> Bool {
  claim result == any key: Text? { key != owner and has_owner(owners, folder, key) }

  owners.get(folder) is some(keys) and keys.any(key => key != owner)
}

// Whose items are in each folder, however deep.
fn owners_by_folder(items: [Item], aliases: Aliases) -> Map<Text, Set<Text?>> {
  claim every folder: Text {
    every key: Text? {
      has_owner(result, folder, key) == items.any(item => is_in_for(item, folder, key, aliases))
    }
  }

  var owners = Map<Text, Set<Text?>>()
  for item in items {
    add_owner(edit owners, item.path, key_of(aliases.owner(item.lineage)))
  }

  owners
}

spec fn has_owner(owners: Map<Text, Set<Text?>>, folder: Text, key: Text?) -> Bool {
  owners.get(folder) is some(keys) and keys.has(key)
}

spec fn is_in_for(item: Item, folder: Text, key: Text?, aliases: Aliases) -> Bool {
  is_inside(item.path, folder) and key_of(aliases.owner(item.lineage)) == key
}

fn add_owner(edit owners: Map<Text, Set<Text?>>, path: Str, owner: Text?) {
  claim every folder: Text {
    every key: Text? {
      has_owner(owners, folder, key)
        == (has_owner(old owners, folder, key) or (key == owner and is_inside(path, folder)))
    }
  }

  for at, byte in path.bytes {
    invariant every folder: Text {
      every key: Text? {
        has_owner(owners, folder, key)
          == (has_owner(old owners, folder, key)
            or (key == owner and folder.size < at and is_inside(path, folder)))
      }
    }

    if byte == '/' { _ = owners.get_or_insert(path[..at], Set()).add(owner) }
  }
}

// Counts each colleague's copies. Even an empty folder gives its colleague a list.
fn empty_lists(found: Survey, audience: Audience) -> Map<Text?, Worklist> {
  claim are_empty(result)

  var lists = Map<Text?, Worklist>()
  for family in found.families {
    for member in family.members { count(edit lists, audience, member.lineage, 1) }
  }

  for folder in found.copied_folders {
    count(edit lists, audience, folder.lineage, if folder.listing_failure is none { 0 } else { 1 })
  }

  lists
}

spec fn are_empty(lists: Map<Text?, Worklist>) -> Bool {
  every key, list in lists { key == key_of(list.name) and list.items.size == 0 }
}

fn count(edit lists: Map<Text?, Worklist>, audience: Audience, lineage: Lineage, copies: Int) {
  claim if are_empty(old lists) { are_empty(lists) }

  if not audience.is_concerned_by(lineage) { return }
  name = audience.aliases.owner(lineage)
  lists.get_or_insert(key_of(name), Worklist { name }).copy_count += copies
}
