import json

test "an older save began as a link just when it has a link's ink or a puzzle" {
  for (text, is_from_link) in [
    (`{}`, false),
    (`{"band":{"cuts":[4]},"strokes":[{"face":"front","pen":{},"points":[{"x":0,"y":0}]}]}`, false),
    (`{"received":[{"face":"front","pen":{},"points":[{"x":0,"y":0}]}]}`, true),
    (`{"cuts_to_come":[4]}`, true),
    (`{"guess":{"loops":1,"one_sided":0}}`, true),
    (`{"is_from_link":false,"cuts_to_come":[4]}`, true),
    (`{"is_from_link":true}`, true),
  ] {
    saved = json.decode<Work>(text)
    expect up_to_date(saved) == Work { ..saved, is_from_link }
  }
}
