// Reads the messages of an mbox file.
import system
import extra/mbox
import ./mail { Mail }

// `number` counts from 1, in the order of the file.
pub data Message { number: Int, mail: Mail }

pub fn read(file: [u8]) -> List<Message> {
  var reader = mbox.Reader.new(), chunks = file.chunks(1 << 20), messages = List<Message>()
  reader.max_message_bytes = system.no_limit
  while reader.next(() => chunks.next().map(chunk => copy chunk)) is some(stored) {
    if stored.is_folder_data() or stored.bytes.trim().is_empty() { continue }

    // Mail programs write the start of 1970 when they don't know the time.
    stored_at = if stored.received_at == Moment.epoch() { none } else { stored.received_at }
    messages.push(Message { number: messages.size + 1, mail: mail.read(stored.bytes, stored_at) })
  }

  messages
}
