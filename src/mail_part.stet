// Sorts a message's parts by their format, and gives the text of those that have one.
import extra/mime { Headers, Part }
import ./html_text
import ./notice_text
import ./stamps

// A `decoration` is a signature or a logo, which the clerk needn't hear of.
pub type Format = text | html | csv | message | decoration | other

// Many programs send every file as application/octet-stream, so the name counts too.
pub fn format_of(headers: Headers) -> Format {
  content_type = headers.content_type()
  name = (headers.file_name() else "").lower_ascii()
  if content_type is "message/rfc822" | "message/global" or name.ends_with(".eml") {
    return :message
  }

  if content_type == "text/html" or name.ends_with(".html") or name.ends_with(".htm") {
    return :html
  }

  if content_type == "text/csv" or name.ends_with(".csv") { return :csv }
  if content_type.starts_with("text/") or name.ends_with(".txt") { return :text }
  if content_type.ends_with("-signature") { return :decoration }

  // A picture that the text refers to is taken for a logo.
  is_attached =
    (headers.get_text("content-disposition") else "").lower_ascii().starts_with("attachment")
  if content_type.starts_with("image/")
      and headers.get("content-id") is not none
      and not is_attached {
    return :decoration
  }

  :other
}

// Fails only for a CSV file.
pub fn text_of(part: Part) -> Text {
  source = part.text_lossy()
  match format_of(part.headers) {
    :html => html_text.to_text(stamps.unfold(source, "<br>"))
    :csv => notice_text.from_csv(source)
    else => stamps.unfold(source, "")
  }
}
