// Works out all that a run puts out, from one masked page and what was found of any list.
import ./masked { Masked, MaskedBlock }
import ./page { Page }
import ./proposals { Proposal, Run, do_touch, is_touched, is_within, propose }
import ./report { Context, flagged, kept_entry, rectangle_line }
import ./search { Listing }
import ./survey { Finding, describes, is_blacked_out, is_innocent, is_unobscured, survey }

part proofs/review

pub data Review { cleaned: Page, report: Text, passes: Bool }

// Opaque blackouts hide all of every withheld character, and none is seen over innocent text.
spec fn is_well_drawn(page: Masked) -> Bool {
  every block in page.blocks {
    every cell in block.cells {
      (cell.text is not none or is_blacked_out(block.frame, cell.box, page.blackouts))
        and (not is_innocent(cell.text) or is_unobscured(block.frame, cell.box, page.blackouts))
    }
  }
}

spec fn hide_all_withheld(proposals: [Proposal], page: Masked) -> Bool {
  every block in page.blocks {
    every cell in block.cells {
      cell.text is not none or any proposal in proposals {
        proposal.run.frame == block.frame and is_within(cell.box, proposal.run.box)
      }
    }
  }
}

spec fn is_clear(run: Run, page: Masked) -> Bool {
  opaque

  every block in page.blocks {
    every cell in block.cells {
      not (is_innocent(cell.text) and do_touch(run.frame, run.box, block.frame, cell.box))
    }
  }
}

pub fn review(page: Masked, listing: Listing? = none, context: Context? = none) -> Review {
  claim result.cleaned == page.cleaned()
  claim result.report == report.write(survey(page), propose(survey(page)), listing, context)
  claim result.passes == report.passes(survey(page))

  // A page never passes with a secret showing, or with innocent text obscured.
  claim result.report.starts_with(if result.passes { "PASS\n" } else { "FAIL\n" })
  claim if result.passes { is_well_drawn(page) }

  // The proposals hide every withheld character. Each is in the report, where one that touches
  // innocent text is flagged.
  claim hide_all_withheld(propose(survey(page)), page)
  claim every proposal in propose(survey(page)) {
    result.report.contains(rectangle_line(proposal.run))
      and (is_clear(proposal.run, page)
        or result.report.bytes.contains(flagged(rectangle_line(proposal.run))))
  }

  // The report points out all that a list kept, with a quote if there's a context.
  claim if listing is some(listed) {
    every kept in listed.kept {
      result.report.contains(kept_entry(kept, survey(page), context))
    }
  }

  findings = survey(page)
  proposals = propose(findings)
  prove every proposal in proposals {
    proposal.contacts.size > 0 or is_clear(proposal.run, page)
  } by {
    no_contact_means_clear(proposal, findings, page)
  }

  Review {
    cleaned: page.cleaned(),
    report: report.write(findings, proposals, listing, context),
    passes: report.passes(findings),
  }
}

// The blocks keep the same characters, and have the same frame if they keep any.
spec fn keep_the_same(a: MaskedBlock, b: MaskedBlock) -> Bool {
  a.cells.filter(cell => cell.text is not none) == b.cells.filter(cell => cell.text is not none)
    and (a.frame == b.frame or every cell in a.cells { cell.text is none })
}

// Nothing in the cleaned page comes from a withheld character, or from an emptied block's frame.
pub proof fn secrets_leave_no_trace(
  a: Masked,
  b: Masked,
  for_a: Listing?,
  for_b: Listing?,
  context: Context?,
) {
  require a.blackouts == b.blackouts and a.blocks.size == b.blocks.size
  require every at, block in a.blocks { keep_the_same(block, b.blocks[at]) }
  claim if review(a, for_a, context) returns first {
    if review(b, for_b, context) returns second { first.cleaned == second.cleaned }
  }
}

// A context changes neither the cleaned page nor the verdict.
pub proof fn context_only_affects_the_report(page: Masked, listing: Listing?, context: Context) {
  claim if review(page, listing, context) returns quoted {
    if review(page, listing) returns plain {
      quoted.cleaned == plain.cleaned and quoted.passes == plain.passes
    }
  }
}
