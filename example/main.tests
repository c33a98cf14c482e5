import server/scenarios { run_command }

const readme: [u8] = embed "../README.md"
const source: [u8] = embed "main.stet"

test "README.md shows this example, and just what it prints" with scenarios {
  code = source[source.find_bytes("import ") else panic("the example has no imports")..]
  expect readme.contains(concat(["```stet\n", code.replace("import ", "import local/"), "```"]))

  scenarios.run(main, autostart: false, () => {
    run = run_command("")
    expect run.exit_code == 0 and run.stderr == ""
    expect readme.contains("```text\n{run.stdout}```")
  })
}
