// README.md's first meeting runs as it's shown there.
import tasks
import server/scenarios { write_file }
import ./testing/machine { on_machine, open, press, saved_record, screen }

const readme: [u8] = embed "../README.md"

test "the first meeting in README.md gives its screen and its record" with scenarios {
  on_machine(() => {
    write_file("people.txt", "Ann\nBo\nCy\nDi\n")
    process = open("forum --people people.txt")
    press(process, "tBuses\rpAnn\tFares\rpBo\r ", "Gave Ann the floor.")
    _ = tasks.sleep(30s)
    press(process, "rCy\r", "Added Cy's reply.")

    // The picture there leaves out the empty rows.
    expect readme.contains("```\n{screen(process).lines()[..11].join("\n")}\n")

    press(process, " ", "Gave Cy the floor.")
    _ = tasks.sleep(10s)
    process.type_text("sq")
    expect process.wait_for_exit(5s) == 0
    expect readme.contains("```markdown\n{saved_record()}```\n")
  })
}
