part of proposals

proof fn one_character_is_tidy(block: [Finding], index: Size) {
  require is_numbered(block), index < block.size, block[index].text is none
  claim Run(block[index]).is_tidy_in(block)
}

proof fn extending_keeps_tidy(run: Run, block: [Finding], index: Size) {
  require is_numbered(block), run.is_tidy_in(block)
  require run.last.index < index < block.size, block[index].text is none
  require run.is_continued_by(block[index].shape)
  require every between in run.last.index + 1..index {
    block[between].text is not none and not is_innocent(block[between].text)
  }

  claim run.extended_to(block[index]).is_tidy_in(block)

  longer = run.extended_to(block[index])
  prove longer.is_for(block[index])
  prove every finding in block {
    if run.is_for(finding) { longer.is_for(finding) }
  }

  prove longer.is_stretch_of(block)
  prove longer.has_no_margin(block)
  prove longer.is_one_line(block)
  prove longer.has_no_wide_gap(block)
}
