// Decides which correspondent each of a message's notices is from.
import ./correspondents { Correspondents, Name }
import ./item { Item }
import ./mail { Attached }
import ./mailbox { Message }
import ./matching { Notice, Sender }

// The claims' own wording of the first listed sender among the attached messages that hold an item.
spec fn first_listed(
  attached: [Attached],
  items: [Item],
  item: Item,
  list: Correspondents,
) -> Name? {
  claim if result is some(name) { list.names.has(name) }

  last = attached.last() else return none
  if first_listed(attached[..attached.size - 1], items, item, list) is some(name) { return name }
  is_held = any at in last.start..last.end { items.get(at) == item }
  if is_held { list.find(last.sender) } else { none }
}

spec fn sender_of(item: Item, message: Message, correspondents: Correspondents?) -> Sender {
  list = correspondents else return :anyone
  mail = message.mail
  if list.find(mail.sender) is some(name) { return :listed(name) }
  if first_listed(mail.attached, mail.attached_items, item, list) is some(name) {
    return :listed(name)
  }

  if list.credits.get(message.number) is some(name) { return :listed(name) }
  :unlisted
}

// Whether a notice can have this sender in a run with this list, or with none.
pub spec fn is_possible(sender: Sender, correspondents: Correspondents?) -> Bool {
  match sender {
    :anyone => correspondents is none
    :listed(name) => correspondents is some(list) and list.names.has(name)
    :unlisted => correspondents is not none
  }
}

pub spec fn notices_in(message: Message, correspondents: Correspondents?) -> [Notice] {
  claim every notice in result { is_possible(notice.sender, correspondents) }

  message.findings().map(finding => {
    Notice { ..finding.notice, sender: sender_of(finding.notice.item, message, correspondents) }
  })
}

// Returns the notices to set against the deposits, each with its sender.
pub fn notices_of(message: Message, correspondents: Correspondents?) -> List<Notice> {
  claim result == notices_in(message, correspondents)

  list = correspondents
    else return message.findings().map(finding => Notice { ..finding.notice, sender: :anyone })

  own = list.find(message.mail.sender)
  inner = name_items(message.mail.attached, message.mail.attached_items, list)
  message.findings().map(finding => {
    name = own else inner.get(finding.notice.item) else list.credits.get(message.number)
    Notice {
      ..finding.notice,
      sender: if name is some(found) { :listed(found) } else { :unlisted },
    }
  })
}

// A message starts before those that are attached to it, so the first to name an item is the
// outermost listed one around the first of its places that has any.
fn name_items(attached: [Attached], items: [Item], list: Correspondents) -> Map<Item, Name> {
  claim every item: Item {
    result.get(item) == first_listed(attached, items, item, list)
  }

  var names = Map<Item, Name>()
  for message in attached {
    name = list.find(message.sender) else continue
    for at in message.start..message.end {
      if not names.has(items[at]) { names[items[at]] = name }
    }
  }

  names
}
