// A page with the withheld text taken out. All output is made from this and never from the
// original, so the code that writes it has no withheld text to leak.
import ./page { Blackout, Block, Character, Frame, Page, Place, Rect }

// A withheld character keeps its box, which has to be checked, but has no text.
pub data Cell { text: Text?, box: Rect }
pub data MaskedBlock { frame: Frame, cells: List<Cell> }
pub data Masked { blocks: List<MaskedBlock>, blackouts: List<Blackout> }

// It has all that the page has, except for the passages and the text of the withheld characters.
pub spec fn Masked.is_from(self, page: Page, withheld: Set<Place>) -> Bool {
  @blackouts == page.blackouts
    and @blocks.size == page.blocks.size
    and every block, content in page.blocks {
      @blocks[block].frame == content.frame
        and @blocks[block].cells.size == content.characters.size
        and every index, character in content.characters {
          is_masking(@blocks[block].cells[index], character, withheld.has(Place { block, index }))
        }
    }
}

pub fn mask(page: Page, withheld: Set<Place>) -> Masked {
  claim result.is_from(page, withheld)

  blocks =
    List.filled_by(page.blocks.size, block => mask_block(page.blocks[block], block, withheld))
  Masked { blocks, blackouts: page.blackouts }
}

spec fn is_masking(cell: Cell, character: Character, is_withheld: Bool) -> Bool {
  cell.box == character.box
    and if is_withheld { cell.text is none } else { cell.text == character.text }
}

fn mask_block(content: Block, block: Size, withheld: Set<Place>) -> MaskedBlock {
  cells = List.filled_by(content.characters.size, index => {
    character = content.characters[index]
    text: Text? = if withheld.has(Place { block, index }) { none } else { character.text }
    Cell { text, box: character.box }
  })

  MaskedBlock { frame: content.frame, cells }
}

// The block has just the characters that aren't withheld, in the same spot. If there are none, its
// frame could only say where a secret was, so that's reset.
spec fn is_cleaning(block: Block, content: MaskedBlock) -> Bool {
  block.characters.map(kept => Cell { text: kept.text, box: kept.box })
      == content.cells.filter(cell => cell.text is not none)
    and block.frame == if block.characters.is_empty() { Frame {} } else { content.frame }
}

// The page to release. A withheld character's box goes too, since its width hints at the letter.
pub fn Masked.cleaned(self) -> Page {
  claim result.withhold.is_empty() and result.blackouts == @blackouts and result.proposed is none
  claim result.blocks.size == @blocks.size
  claim every block, content in @blocks { is_cleaning(result.blocks[block], content) }

  Page { blocks: @blocks.map(clean_block), blackouts: @blackouts, withhold: [] }
}

fn clean_block(content: MaskedBlock) -> Block {
  claim is_cleaning(result, content)

  var characters = List<Character>()
  for cell in content.cells {
    if cell.text is some(text) { characters.push(Character { text, box: cell.box }) }
  }

  Block { frame: if characters.is_empty() { Frame {} } else { content.frame }, characters }
}
