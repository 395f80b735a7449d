import keys
import server/scenarios
import ./helpers {
  Entry, allow, cells, column, conclude, database_keys, found, new_pipeline, override, passing,
  post_list, sheet_rows, tangle, with_findings, with_permissive_policy, with_server,
}

with scenarios
with Keys, keys.KeyChecks = database_keys()

test "the audit sheet's columns keep their order" {
  with_server(() => {
    expect sheet_rows(with_findings())[0].keys() == [
      "Project",
      "Package",
      "Version",
      "License expression",
      "Compliant",
      "Status under policy",
      "Chosen licenses",
      "Explanation",
      "Override",
      "Override reason",
      "Overridden by",
      "Overridden at",
      "Policy version",
      "Awaiting re-check",
      "Concluded license",
      "Conclusion reason",
      "Concluded by",
      "Concluded at",
    ]
  })
}

test "the audit sheet has each finding's choice, explanation and override" {
  with_server(() => {
    ann = with_findings()
    _ = post_list(new_pipeline(ann, "docs"), [Entry("f", "1.0", "MIT AND (A OR B WITH X)")])
    _ = override(
      ann,
      ann.get("/findings").text_at("items.1.id"),
      "accepted",
      "Only run, never shipped.",
    )
    rows = sheet_rows(ann)
    expect rows.map(row => copy row["Package"]) == ["d", "e", "f", "a", "b", "c"]
    expect rows[0].values().join("|")
      == "api|d|'1.0|gpl-2.0 WITH Classpath|yes|allowed|gpl-2.0 WITH Classpath||||||1|no||||"
    expect rows[1]["Explanation"]
      == "The expression can't be read: line 1, column 8: expected a license"
    expect rows[2]["Compliant"] == "no"
    expect rows[2]["Explanation"]
      == "MIT AND A: not allowed: A\nMIT AND B WITH X: not allowed: B WITH X"
    expect cells(rows[4], ["Compliant", "Status under policy", "Chosen licenses", "Explanation"])
      == ["yes", "unsatisfiable", "", "GPL-2.0: not allowed: GPL-2.0"]
    expect cells(rows[4], ["Override", "Override reason", "Overridden by"])
      == ["accepted", "Only run, never shipped.", "ann"]
    expect sheet_rows(ann, "project=web&status=unsatisfiable").size == 2
    expect ann.get("/audit-sheet").header("content-disposition").contains("license-audit-acme.csv")
  })
}

test "a spreadsheet won't run a package's text, or take version 1.10 for 1.1" {
  with_server(() => {
    ann = found("acme")
    _ = post_list(new_pipeline(ann, "web"), [Entry("=1+1", "1.10", "@SUM(A1)")])
    expect cells(sheet_rows(ann)[0], ["Package", "Version", "License expression"])
      == ["'=1+1", "'1.10", "'@SUM(A1)"]
    _ = conclude(ann, "=1+1", "@SUM(A1)", "1.10", reason: "=2+2")
    expect cells(sheet_rows(ann)[0], ["Concluded license", "Conclusion reason"])
      == ["'1.10", "'=2+2"]
  })
}

test "a line inside a cell is guarded too, and the finding keeps its text as it was given" {
  with_server(() => {
    (ann, web) = with_permissive_policy()
    _ = post_list(web, [Entry("g", "1", "GPL-2.0")])
    _ = override(
      ann,
      ann.get("/findings").text_at("items.0.id"),
      "accepted",
      "Terms:\n- internal only",
    )
    expect column(ann.get("/findings"), "override_reason") == ["Terms:\n- internal only"]
    expect sheet_rows(ann)[0]["Override reason"] == "Terms:\n'- internal only"
  })
}

test "a filter finds a choice that may not be the smallest, and the sheet warns of it" {
  with_server(() => {
    ann = found("acme")
    _ = allow(ann, List.filled_by(100, i => "A{i}") + ["MIT", "Zlib"])
    summary = post_list(new_pipeline(ann, "web"), [
      Entry("m", "1", "MIT"),
      Entry("t", "1", tangle()),
      Entry("u", "1", "ISC"),
    ])

    expect summary.int_at("noncompliant") == 1
    expect passing(ann, "is_smallest = false") == "t" and passing(ann, "not is_smallest") == "tu"
    expect sheet_rows(ann).map(row => cells(row, ["Compliant", "Explanation"])) == [
      ["yes", ""],
      ["yes", "None of these can be dropped, but a smaller set may exist."],
      ["no", "ISC: not allowed: ISC"],
    ]
  })
}
