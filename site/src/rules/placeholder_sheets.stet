// The placeholder sheets as a file to print, with one sheet to a page.
import markup
import ./reports { LogRow }

const style: Html = embed "placeholder_sheets.html"

pub fn printable(log: [LogRow]) -> Text {
  var sheets = List<Html>()
  for row in log {
    sheets.push(
      "<section><h1>Document withheld</h1><p>Reason: {row.reason}</p><footer>{row.number}</footer></section>\n"
    )
  }

  file: Html = "<!doctype html><html lang='en'><meta charset='utf-8'><title>Placeholder sheets</title>\n{style}{sheets}</html>"
  file.text()
}
