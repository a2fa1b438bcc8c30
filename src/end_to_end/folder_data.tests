// A mail folder's own message is passed over in both mboxes, but mail that's joined to it isn't.

import server/scenarios { read_file, run_command, write_file }
import ../helpers { folder_data }
import ../main { with_tool }
import ./office { is_refused_for, january, march, refusal, rent, run_on, sent_on }

test "a folder's own data may be replaced, and an email with a header like it may not"
    with scenarios {
  with_tool(() => {
    write_file("out", folder_data)
    expect run_command(january).exit_code == 0
    write_file("out", sent_on(9, "Paid today.", "X-IMAP: 1 2\n"))
    expect run_command(january).exit_code == 3
  })
}

test "a folder's own message is one paragraph, however it's laid out" with scenarios {
  header = folder_data.cut_text("\n\n").0
  paragraph = each("", "\nThis text is part of the\ninternal format.\nNote: keep it.\n")
  ending = each("\n", "\r\n")
  message = "{header}\n\n{paragraph}{each("", "\n \n\n")}".replace("\n", ending)
  with_tool(() => {
    write_file("out", message)
    expect run_on([sent_on(4, rent()), message], march).exit_code == 0

    more = "{header}\n\nThis text is internal.\n\nCancel order: rent\n".replace("\n", ending)
    write_file("out", more)
    expect run_on([sent_on(4, rent())], march).exit_code == 3
      and run_on([sent_on(4, rent()), more], march).exit_code == 1
  })
}

test "an email that was joined to a folder's own data is neither destroyed nor passed over"
    with scenarios {
  joined = """
    {folder_data}From: ann@example.com
    Date: 5 Jan 2027 09:00 +0000
    Message-ID: <9@example.com>

    Cancel order: rent

    """
  with_tool(() => {
    expect is_refused_for(
      run_on([sent_on(4, rent()), joined], march),
      "email 2 (\"DON'T DELETE THIS MESSAGE -- FOLDER INTERNAL DATA\"): it's a mail folder's own message with more after it, so an email may have been joined to it\n",
    )

    write_file("out", joined)
    expect run_on([sent_on(4, rent())], march)
      == refusal(3, "out holds something other than reminders, so it wasn't replaced")
    expect read_file("out") == joined
  })
}

// What may be in a file already, when an email is appended to it.
type Kept = folder_message | bare_folder_header | a_reminder

// How the two meet: mid-line, on the next line, or after a blank line or a bad separator.
table Joint     | text: Str {
  mid_line      | ""
  next_line     | "\n"
  blank_line    | "\n\n"
  spaces        | "\n \t\n"
  bad_separator | "\nFrom root\n"
}

table Appended | text: Str {
  whole        | "From: bob@example.com\nDate: 5 Jan 2027 09:00 +0000\nMessage-ID: <9@x>\n\nPaid.\n"
  instruction  | "Subject: Rent\nFrom: bob@example.com\nDate: 5 Jan 2027 09:00 +0000\n\nCancel order: rent\n"
  only_header  | "FROM: bob@example.com\nSUBJECT: Please cancel the rent\n"
}

fn Kept.text(self) -> Text {
  match self {
    :folder_message => folder_data
    :bare_folder_header => folder_data.cut_text("\n\n").0
    :a_reminder => {
      expect run_on([sent_on(4, rent())], march).exit_code == 0
      read_file("out") else panic("the reminders were saved")
    }
  }
}

test "appended mail is never destroyed or passed over, whatever it's joined to and how" (
  kept: Kept,
  joint: Joint,
  appended: Appended,
  has_crlf: Bool,
) with scenarios {
  with_tool(() => {
    text = "{kept.text().trim_end()}{joint.text}{appended.text}"
    contents = if has_crlf { text.replace("\n", "\r\n") } else { text }
    write_file("out", contents)
    expect run_on([sent_on(4, rent())], march).exit_code == 3 and read_file("out") == contents
    expect run_on([sent_on(4, rent()), contents], march).exit_code == 1
  })
}
