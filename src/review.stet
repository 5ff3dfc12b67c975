// Works out all that a run puts out, from one masked page.
import ./masked { Masked, MaskedBlock }
import ./page { Page, Proposed }
import ./proposals { Proposal, do_touch, is_touched, is_within, propose }
import ./report { flagged, rectangle_line }
import ./survey { Finding, describes, is_blacked_out, is_innocent, is_unobscured, survey }

part proofs/review

pub data Review { cleaned: Page, report: Text, passes: Bool }

// Opaque blackouts hide all of every withheld character, and none is seen over innocent text.
spec fn is_well_drawn(page: Masked) -> Bool {
  every block in page.blocks {
    every cell in block.cells {
      (cell.text is not none or is_blacked_out(block.frame, cell.box, page.blackouts))
        and (not is_innocent(cell.text) or is_unobscured(block.frame, cell.box, page.blackouts))
    }
  }
}

spec fn hide_all_withheld(rectangles: [Proposed], page: Masked) -> Bool {
  every block in page.blocks {
    every cell in block.cells {
      cell.text is not none or any rectangle in rectangles {
        rectangle.frame == block.frame and is_within(cell.box, rectangle.box)
      }
    }
  }
}

spec fn is_flagged_or_clear(rectangle: Proposed, page: Masked) -> Bool {
  opaque

  rectangle.touches_other_text or every block in page.blocks {
    every cell in block.cells {
      not (is_innocent(cell.text)
        and do_touch(rectangle.frame, rectangle.box, block.frame, cell.box))
    }
  }
}

pub fn review(page: Masked) -> Review {
  claim result.cleaned == page.cleaned(result.cleaned.proposed)
  claim result.cleaned.proposed.size == propose(survey(page)).size
  claim result.report == report.write(survey(page), propose(survey(page)))
  claim result.passes == report.passes(survey(page))

  // A page never passes with a secret showing, or with innocent text obscured.
  claim result.report.starts_with(if result.passes { "PASS\n" } else { "FAIL\n" })
  claim if result.passes { is_well_drawn(page) }

  // The cleaned page's rectangles are the proposals. They hide every withheld character, and one
  // that touches innocent text is flagged both there and in the report.
  claim hide_all_withheld(result.cleaned.proposed, page)
  claim every index, proposal in propose(survey(page)) {
    result.cleaned.proposed[index] == proposal.written()
      and if result.cleaned.proposed[index].touches_other_text {
        result.report.bytes.contains(flagged(rectangle_line(proposal.run)))
      }
  }

  claim every _, rectangle in result.cleaned.proposed { is_flagged_or_clear(rectangle, page) }

  findings = survey(page)
  proposals = propose(findings)
  written = proposals.map(proposal => proposal.written())
  cleaned = page.cleaned(written)
  prove every index, rectangle in cleaned.proposed { is_flagged_or_clear(rectangle, page) } by {
    no_contact_means_clear(rectangle, proposals[index], findings, page)
  }

  Review { cleaned, report: report.write(findings, proposals), passes: report.passes(findings) }
}

// The blocks keep the same characters, and have the same frame if they keep any.
spec fn keep_the_same(a: MaskedBlock, b: MaskedBlock) -> Bool {
  a.cells.filter(cell => cell.text is not none) == b.cells.filter(cell => cell.text is not none)
    and (a.frame == b.frame or every cell in a.cells { cell.text is none })
}

// Nothing in the cleaned page comes from a withheld character, or from an emptied block's frame.
pub proof fn secrets_leave_no_trace(a: Masked, b: Masked) {
  require a.blackouts == b.blackouts and a.blocks.size == b.blocks.size
  require every at, block in a.blocks { keep_the_same(block, b.blocks[at]) }
  claim review(a).cleaned == review(b).cleaned
}
