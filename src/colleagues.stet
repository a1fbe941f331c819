// Shares the copies out among the colleagues that their names give.
import unicode
import ./families { Lineage }
import ./findings { Concern }
import ./survey { Survey }

// A tool may name a device or an account, and one colleague may have several.
pub type Aliases { colleague_by_key: Map<Text, Text> }

pub table AliasProblem | message: Str {
  malformed            | "expected DEVICE=NAME"
  repeated             | "that device already has an alias"
}

// Who a report is for. It's for everyone if `reader` is none.
pub data Audience { aliases: Aliases, reader: Text? }

pub data Item { path: Text, lineage: Lineage, concern: Concern, dependents: Int = 0 }

// `name` is none for the copies whose names give no colleague.
pub data Worklist { name: Text?, copy_count: Int = 0, items: List<Item> = [] }

pub fn Aliases.new() -> Aliases { Aliases { colleague_by_key: Map() } }

pub fn Aliases.add(edit self, definition: Str) {
  (device, some(name)) = definition.cut_last('=') else fail AliasProblem.malformed
  if device.is_blank() or name.is_blank() { fail AliasProblem.malformed }

  key = unicode.name_key(device)
  if @colleague_by_key.has(key) { fail AliasProblem.repeated }

  // An alias of an alias is followed to its end, or a list could have a name that `--for` takes for
  // someone else's.
  colleague = @colleague(name)
  for _, edit earlier in @colleague_by_key {
    if unicode.name_key(earlier) == key { earlier = colleague }
  }

  @colleague_by_key[key] = colleague
}

fn Aliases.colleague(self, who: Str) -> Text {
  @colleague_by_key.get(unicode.name_key(who)) else unicode.trim(who)
}

fn Aliases.key(self, who: Str) -> Text { unicode.name_key(@colleague(who)) }

// A copy that names no colleague concerns every reader, or nobody might ever see it.
pub fn Audience.is_concerned_by(self, lineage: Lineage) -> Bool {
  if @reader is some(name) and lineage.who is some(who) {
    return @aliases.key(who) == @aliases.key(name)
  }

  lineage.is_copy()
}

// Returns the lists in order of name, with the nameless one last.
pub fn worklists(found: Survey, audience: Audience) -> List<Worklist> {
  var lists = Map<Text?, Worklist>()
  for family in found.families {
    for member in family.members {
      lineage = member.lineage
      if not audience.is_concerned_by(lineage) { continue }

      edit list = list_for(edit lists, audience.aliases, lineage)
      list.copy_count += 1
      if member.finding is :needs_attention(concern) {
        list.items.push(Item { path: member.path, lineage, concern, dependents: member.dependents })
      }
    }
  }

  for folder in found.copied_folders {
    lineage = folder.lineage
    if not audience.is_concerned_by(lineage) { continue }

    // Even an empty folder gives its colleague a list. One that couldn't be listed may hold
    // anything.
    edit list = list_for(edit lists, audience.aliases, lineage)
    if folder.listing_failure is some(reason) {
      list.copy_count += 1
      list.items.push(Item { path: "{folder.path}/", lineage, concern: :unreadable(reason) })
    }
  }

  in_order = lists.entry_list().sorted_by(entry => (entry.key is none, entry.key else ""))
  in_order.map(entry => entry.value)
}

fn list_for(edit lists: Map<Text?, Worklist>, aliases: Aliases, lineage: Lineage) -> edit Worklist {
  name = lineage.who.map(who => aliases.colleague(who))
  lists.get_or_insert(name.map(each => unicode.name_key(each)), Worklist { name })
}
