// Symbolic links and hard links. plan.tests has more on where a link leads.
import file_details
import io
import server/scenarios
import ../fixtures { add_file, add_link, stored }
import ../main { admit, with_tool }

test "links become plain copies, whose bytes count each time" with scenarios {
  with_tool(() => {
    add_file("rev2/plan", "1234")
    add_link("current", "rev2")
    add_link("first", "rev2/plan")
    add_link("secrets", "../store")
    expect admit("--max-bytes 11").stdout == """
      repaired "current/": a plain copy of "rev2"
      refused  "current/plan": it would go over the limit on bytes
      repaired "first": a plain copy of "rev2/plan"
      accepted "rev2/"
      accepted "rev2/plan"
      refused  "secrets": the link leads out of the upload

      2 accepted, 2 repaired, 2 refused.
      Used 9 of 10,000 entries, and read 8 of 11 bytes.
      The upload is admitted without its refused entries.

      """
    expect stored() == ["job/", "job/current/", "job/first=1234", "job/rev2/", "job/rev2/plan=1234"]
  })
}

test "hard links become files of their own, and one to an outside file is refused" with scenarios {
  with_tool(() => {
    add_file("a", "mine")
    io.save("payroll", "secret")
    file_details.make_hard_link("up/a", "up/b")
    file_details.make_hard_link("payroll", "up/c")
    add_link("d", "c")
    expect admit().stdout.lines()[..4] == [
      `repaired "a": no longer a hard link`,
      `repaired "b": no longer a hard link`,
      `refused  "c": it has a hard link that wasn't found in the upload`,
      `refused  "d": the link leads to or through an entry that's refused`,
    ]
    expect stored() == ["job/", "job/a=mine", "job/b=mine"]
  })
}
