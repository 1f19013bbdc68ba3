import keys { KeyChecks }
import server/scenarios
import ./scene { admin, with_site }

with scenarios
with Keys, KeyChecks = scene.server_keys()

type Offset = Int where -23 <= it <= 23

// A record is kept for good, so a time in it that a client couldn't parse would spoil its list.
test "a time is saved if RFC 3339 can show it, and otherwise refused" (hours: Offset) {
  zone = "{if hours < 0 { "-" } else { "+" }}{hours.abs().zero_pad(2)}:00"
  (early, late) = ("0000-01-01T00:00:00{zone}", "9999-12-31T23:59:59.999999{zone}")
  correction = `"meter_id":1,"factor":1,"reason":"checked"`
  with_site(() => {
    for (path, field, sent, rest) in [
      ("/deliveries", "at", early, `"kg":1,"purity":1,"meter_id":1,"customer_id":1,"to_id":1`),
      ("/transfers", "at", early, `"kg":0,"meter_id":2,"from_id":1,"to_id":2`),
      ("/injections", "at", early, `"kg":0,"meter_id":3,"from_id":1,"to_id":3`),
      ("/vents", "at", early, `"kg":0,"from_id":1`),
      ("/emissions", "at", early, `"kg":1`),
      ("/stocktakes", "at", early, `"kg":1,"meter_id":4,"from_id":1`),
      ("/statements", "until", early, `"customer_id":1`),
      ("/corrections", "from", early, correction + `,"until":"2027-01-01T00:00:00Z"`),
      ("/corrections", "until", late, correction + `,"from":"2027-01-01T00:00:00Z"`),
    ] {
      reply = admin().post(path, "\{\"{field}\":\"{sent}\",{rest}}")
      if time.parse(sent) is some(at) {
        expect time.parse(reply.text_at(field)) == at
      } else {
        expect reply.status() == 400 and reply.text_at("field") == field
      }
    }
  })
}
