// Command lines that are refused. The other tests of whole runs are in runs/, by subject.
import server/scenarios { run_command, write_file }
import ./runs/setup {
  add_mixed_archive, folders_left, header, is_refusal, plan_command, prune_command, refusal,
  with_machine,
}

test "a missing archive or a bad list is refused" with scenarios {
  with_machine(() => {
    add_mixed_archive()
    expect run_command("plan nowhere --clearings clearings.csv")
      == refusal("nowhere: no such file or folder")
    expect run_command("plan archive").exit_code == 2
    write_file("clearings.csv", "{header}x,soon,0,0\n")
    expect is_refusal(run_command(plan_command), about: "line 2")
  })
}

test "an option that's given twice is refused, and not replaced by the second" with scenarios {
  with_machine(() => {
    add_mixed_archive()
    write_file("none.csv", header)
    (option, rest) =
      each(("--clearings", "--clearings none.csv"), ("--seasons", "--seasons 6 --seasons 11"))

    outcome = run_command("{prune_command} {rest}")
    expect folders_left() == "a b c d e f g papers"
    expect outcome == refusal("{option} was given twice (see --help)")
  })
}
