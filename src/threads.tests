// Tries threads of replies, as different mail programs lay them out.

import ./instructions

// How each introduces the earlier email, where WHEN is the time that it was sent.
table Client     | introduction: Str {
  gmail          | "On WHEN Ann Lee <\nann@example.com> wrote:\n"
  yahoo          | "    On WHEN, Ann <ann@example.com> wrote:  \n"
  zoho           | "---- On WHEN Ann wrote ---"
  terse          | "Ann wrote:"
  german         | "Am WHEN schrieb Ann:\n"
  danish         | "Den 2. jan. 2027 kl. 09.00 skrev Ann <ann@example.com>:\n"
  chinese        | "在 WHEN，Ann 写道："
  outlook        | "________\nFrom: Ann\nSent: WHEN\nTo: Bob\nSubject: Orders\n"
  outlook_bold   | "*From:* Ann\n*Sent:* WHEN\n*To:* Bob\n*Subject:* Orders\n"
  outlook_french | "De : Ann\nEnvoyé : WHEN\nÀ : Bob\nObjet : Orders\n"
  outlook_greek  | "Από: Ann\nΣτάλθηκε: WHEN\nΘέμα: Orders\n"
  thunderbird    | "-------- Forwarded Message --------\nSubject: Orders\nDate: WHEN\nFrom: Ann\n"
  bare_reply     | "-----Original Message-----"
  bare_forward   | "Begin forwarded message:\n"
}

table Stamp | text: Str {
  american  | "Saturday, January 2, 2027 9:00 AM"
  british   | "2 Jan 2027, at 09:00"
  short     | "1/2/27 9:00 AM"
  dotted    | "02.01.27 um 09:00"
  iso       | "2027-01-02 09:00:00"
  chinese   | "2027年1月2日 09:00"
}

data Reply { client: Client, stamp: Stamp, is_quoted: Bool, is_on_top: Bool }
type Thread = List<Reply> where 1 <= it.size <= 4

fn Reply.body(self, own: Str, earlier: Str) -> Text {
  introduction = @client.introduction.replace("WHEN", @stamp.text)
  copied = earlier.lines().map(line => if @is_quoted { "> {line}" } else { line }).join("\n")
  if @is_on_top { "{own}\n\n{introduction}\n{copied}" } else { "{introduction}\n{copied}\n\n{own}" }
}

fn names_in(body: Str) -> List<Text> { instructions.parse(body).map(each => each.reference) }

test "no instruction of an earlier email is ever acted on again" (thread: Thread) {
  var body = "Cancel order: 0"
  for at, reply in thread {
    body = reply.body("Cancel order: {at + 1}", body)
    names = names_in(body) catch _ { continue }

    // An email in which nothing is found is refused too, by `emails.parse`.
    expect names == ["{at + 1}"] or (names.is_empty() and not reply.is_on_top)
  }
}

test "a reply that quotes with > is read, whether it's above the quote or below" {
  client: Client = each(:gmail, :yahoo, :zoho, :terse, :german, :danish, :chinese, :bare_reply)
  reply = Reply { client, stamp: each(Stamp.all), is_quoted: true, is_on_top: each(true, false) }
  expect names_in(reply.body("Cancel order: new", "Cancel order: old")) == ["new"]
}

test "a quote inside an unquoted copy doesn't vouch for the copy" {
  body = "---- On 2 Jan 2027 09:00 Ann wrote ---\nBob wrote:\n> Hello\n\nCancel order: old"
  expect names_in(body) fails instructions.Mistake { problem: :unquoted_copy, .. }
}
