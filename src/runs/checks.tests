// A run saves nothing unless its checks against the old module pass.
import server/scenarios { read_file, run_command }
import ../legacy { Damaged, Legacy, TooManyRecords }
import ../main { expect_refusal, with_customers }
import ./lists { ann, header }

test "nothing is saved if the old reader disagrees" with scenarios {
  with_customers(header + ann, () => {
    Legacy.read.answer_next([])
    expect_refusal(
      "in out",
      4,
      "nothing was saved, because the old reader didn't get back what was written",
    )
  })
}

test "nothing is saved if the old reader refuses the file" with scenarios {
  with_customers(header + ann, () => {
    Legacy.read.answer_next(Damaged { record_number: 1, fault: :bad_record })
    expect_refusal(
      "in out",
      4,
      "nothing was saved, because the old reader says that record 1 has the wrong length or kind",
    )
  })
}

test "nothing is saved if the old writer has a customer who fits differently" with scenarios {
  with_customers(header + ann, () => {
    Legacy.write.answer_next(Legacy.write([
      ["1", "Ann Lea", "1 High St", "Leeds", "LS1 4AP", "", "", ""],
    ]))
    expect_refusal(
      "in out",
      4,
      "nothing was saved, because the writers disagree on line 2, which needs no continuation",
    )
  })
}

test "nothing is saved if a trailer couldn't count the records" with scenarios {
  with_customers(header + ann, () => {
    Legacy.write.answer_next(TooManyRecords {})
    expect_refusal("in out", 2, "there are more records than a trailer can count")
  })
}

test "HELD isn't saved by a run that's refused or fails a check" with scenarios {
  with_customers(header + ann, () => {
    Legacy.write.answer_next(TooManyRecords {})
    expect run_command("in out --held held").exit_code == 2
    Legacy.read.answer_next([])
    expect run_command("in out --held held").exit_code == 4
    expect read_file("held") is none and read_file("out") == "earlier"
  })
}
