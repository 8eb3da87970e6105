# Notes

## Open questions about the spec
- **Where do the marks go, if the header mustn't change?** An mbox file keeps keywords in
  `X-Keywords` lines among a message's header fields. We take those lines to belong to the file and
  not to the notice. Marking adds such lines, and changes or removes no byte that was there.
- **What does a notice look like?** The spec gives no layout, so we read labeled item references and
  amounts. Any such pair in this mailbox counts as a return. Check the labels against real notices.
- **When did a notice arrive?** When the last mail server stamped it, and not when its sender dated
  it. A quote or a forward only shows that the notice had come by then, so it can leave the timing
  unclear, and we say so and don't guess.
- **Is a notice that matches nothing "handled"?** We say no, since its deposit may be in another
  week's file. It's reported again by each run.
- **When is an item that's presented on a weekend, on a holiday or after hours due?** As the spec
  words it: one from Saturday is due at the end of Monday. A bank that counts it as presented on
  Monday has to write that in the deposits file.

## Rules that must always hold
1. A return is called late only if it arrived after the midnight that ends the first business day
   after presentment.
2. No deadline falls on a weekend or a listed holiday.
3. No deposit is matched to two notices, in one run or over several.
4. A notice and its deposit have the same reference, and their amounts agree to the cent.
5. Marking a notice leaves its header and body, and all other mail, byte for byte as they were.
6. No notice is lost: one is marked as handled only after a report has shown it.
