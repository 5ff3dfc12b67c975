part of review

proof fn no_contact_means_clear(
  rectangle: Proposed,
  proposal: Proposal,
  blocks: [List<Finding>],
  page: Masked,
) {
  require rectangle.frame == proposal.run.frame, rectangle.box == proposal.run.box
  require rectangle.touches_other_text or proposal.contacts.is_empty()
  require proposal.lists_all_contacts(blocks)
  require blocks.size == page.blocks.size and every block, findings in blocks {
    describes(findings, block, page.blocks[block], page.blackouts)
  }

  claim is_flagged_or_clear(rectangle, page)
}
