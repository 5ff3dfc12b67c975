part of proposals

proof fn extending_keeps_tidy(run: Run, block: [Finding], index: Size) {
  require is_numbered(block), run.is_tidy_in(block)
  require run.last.index < index < block.size, block[index].text is none
  require run.is_continued_by(block[index].shape)
  require every between in run.last.index + 1..index {
    block[between].text is not none and not is_innocent(block[between].text)
  }

  claim run.extended_to(block[index]).is_tidy_in(block)
}
