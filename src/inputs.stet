// Reads and parses the phrases and the features.
import cli
import io
import ./catalog { Catalog }
import ./complaints { Unusable, malformed, unreadable }
import ./document { Document }
import ./feature_files { Files }
import ./gherkin { Feature }
import ./phrases { Phrases }
import ./source { Mistake }
import ./stray_steps

pub fn read_phrases(file: cli.File) -> Phrases {
  bytes = io.read(file.path()) catch e { fail unreadable(e) }
  phrases.parse(bytes) catch mistake { fail malformed(file.text(), mistake) }
}

pub fn read_catalog(file: cli.File) -> Catalog { Catalog(read_phrases(file)) }

// It's reused from file to file, to keep its memory.
pub type Reader {
  pub readonly document: Document = Document(),
  pub readonly feature: Feature = Feature(),
}

pub fn Reader.new() -> Reader { Reader {} }

// Unless the file is unusable, this reader then has its document and its feature.
pub fn Reader.read(edit self, catalog: Catalog, files: Files, index: Int) -> Unusable? {
  claim if result is none { @feature.is_parsed_from(@document.bytes) }
  claim if result is none {
    @feature.has_row_in_each_outline()
      and not stray_steps.has_stray_step(catalog, @document.bytes, @feature)
  }

  {
    @document.load(files.read(index))
    @feature.parse(@document)
    stray_steps.refuse_stray_steps(catalog, @document.bytes, @feature)
  } catch e {
    return match e {
      Unusable(unusable) => unusable
      io.Error(reason) => unreadable(reason)
      Mistake(mistake) => malformed(files.name(index), mistake)
    }
  }

  none
}
