part of review

proof fn no_contact_means_clear(proposal: Proposal, blocks: [List<Finding>], page: Masked) {
  require proposal.lists_all_contacts(blocks)
  require blocks.size == page.blocks.size and every block, findings in blocks {
    describes(findings, block, page.blocks[block], page.blackouts)
  }

  claim proposal.contacts.size > 0 or is_clear(proposal.run, page)
}
