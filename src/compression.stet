// Decides whether a file is compressed, so that a search of its bytes doesn't see what it holds.
// All of that decision is here, with the signatures and extensions that it goes by.
import ./contents { Clues, Contents }
import ./logs
import ./source { Source }
import ./zlib

// A payload is what follows a script, as a .jar does its launcher.
pub table Concealment | reason: Str {
  compressed          | "it's compressed, so unpack it and survey that"
  payload             | "it's a script with a payload, so unpack that and survey it"
}

// Returns none unless something that matters is hidden from a search of the file's bytes. What a
// compressed log holds doesn't matter, but a script isn't a log, whatever it's called.
pub fn concealment(
  path: [u8],
  contents: Contents,
  clues: Clues,
  edit source: Source,
) -> Concealment? {
  claim if succeeds { (result is some(:payload)) == has_payload(clues.file) }
  claim if succeeds and is_hidden(path, contents, clues.file) { result is not none }

  // Nothing else is called compressed, apart from zlib that looks like text.
  claim if succeeds and result is not none {
    is_hidden(path, contents, clues.file) or clues.file.starts_with("x^")
  }

  if clues.head.starts_with("#!") and clues.has_zero { return :payload }

  // A name is weaker evidence than the bytes, so it's asked last, and never of text.
  is_gap = if clues.has_signature or is_text_like_zlib(contents, clues, edit source) {
    not logs.has_log_name(path)
  } else {
    contents is :binary and is_packed_by_name(path)
  }

  if is_gap { :compressed } else { none }
}

// A file that begins so is binary too, even if the rest of it could be text.
pub fn has_signature(head: [u8]) -> Bool {
  signatures.any(signature => head.starts_with(signature))
}

pub fn has_zip_signature(head: [u8]) -> Bool {
  zip_signatures.any(signature => head.starts_with(signature))
}

// At levels 2 to 5, zlib begins with two characters that may begin text too. Nearly every such
// stream has a control character, and the rest are short enough to be told by unpacking them.
fn is_text_like_zlib(contents: Contents, clues: Clues, edit source: Source) -> Bool {
  if not clues.head.starts_with("x^") { return false }
  clues.has_control or (contents is :text(_) and zlib.is_short_stream(edit source))
}

// Brotli has no signature, and nor has lzma with unusual settings. A compressed log is left out.
fn is_packed_by_name(path: [u8]) -> Bool {
  claim result == is_named_as_packed(path)

  stem = path.strip_suffix(".br") else path.strip_suffix(".lzma") else return false
  not logs.has_log_name(stem)
}

// A log's name may end in one of these, even if the file is text. So .br isn't among them: it's
// Brazil's domain too, and text named example.log.br may be a site's settings.
pub fn without_log_extension(name: [u8]) -> [u8] {
  for extension in [".gz", ".bz2", ".xz", ".zst", ".zip", ".z", ".lz4", ".lzma", ".lz", ".lzo"] {
    if name.strip_suffix(extension) is some(rest) { return rest }
  }

  name
}

// An empty zip begins otherwise, but it hides nothing.
const zip_signatures: List<List<u8>> = [
  ['P', 'K', 3, 4],                      // zip, jar and war
  ['P', 'K', 7, 8, 'P', 'K', 3, 4],      // a split zip's first part
  ['P', 'K', '0', '0', 'P', 'K', 3, 4],  // the same, marked as the only one
]

const signatures: List<List<u8>> = zip_signatures + [
  [0x1f, 0x8b],                   // gzip
  [0x1f, 0x9d],                   // compress
  ['B', 'Z', 'h'],                // bzip2
  [0xfd, '7', 'z', 'X', 'Z', 0],  // xz
  [0x28, 0xb5, 0x2f, 0xfd],       // zstd
  [0x04, 0x22, 0x4d, 0x18],       // lz4
  ['7', 'z', 0xbc, 0xaf],         // 7-Zip
  ['R', 'a', 'r', '!', 0x1a],     // RAR
  [0xed, 0xab, 0xee, 0xdb],       // RPM
  copy "!<arch>\ndebian-".bytes,  // deb
  ['J', 'M', 1, 0, 'P', 'K'],     // jmod
  ['M', 'S', 'C', 'F', 0],        // cabinet
  ['P', 'A', 'C', 'K', 0, 0, 0],  // git's packs
  ['L', 'Z', 'I', 'P', 1],        // lzip
  [0x89, 'L', 'Z', 'O'],          // lzop
  [0x02, 0x21, 0x4c, 0x18],       // lz4's old format
  [0x50, 0x2a, 0x4d, 0x18],       // pzstd
  [0x1f, 0x1e],                   // pack
  [0x78, 0x01],                   // zlib, at its fastest. Levels 2 to 5 begin like text.
  [0x78, 0x9c],                   // zlib, by default
  [0x78, 0xda],                   // zlib, at its best
  // lzma has no signature, so these are its settings at each level.
  [0x5d, 0, 0, 0x04, 0],
  [0x5d, 0, 0, 0x10, 0],
  [0x5d, 0, 0, 0x20, 0],
  [0x5d, 0, 0, 0x40, 0],
  [0x5d, 0, 0, 0x80, 0],
  [0x5d, 0, 0, 0x00, 1],
  [0x5d, 0, 0, 0x00, 2],
  [0x5d, 0, 0, 0x00, 4],
]

// What must never pass as searched, in terms of the whole file.
pub spec fn is_hidden(path: [u8], contents: Contents, file: [u8]) -> Bool {
  (is_packed(file) and not logs.has_log_name(path))
    or has_payload(file)
    or (contents is :binary and not is_packed(file) and is_named_as_packed(path))
}

spec fn is_named_as_packed(path: [u8]) -> Bool {
  [".br", ".lzma"].any(
    extension => path.strip_suffix(extension) is some(stem) and not logs.has_log_name(stem)
  )
}

pub spec fn is_packed(file: [u8]) -> Bool {
  begins_with_signature(file)
    or (file.starts_with("x^") and contents.has_control(file, contents.encoding_of(file)))
}

pub spec fn begins_with_signature(file: [u8]) -> Bool {
  any signature in signatures { file.starts_with(signature) }
}

spec fn has_payload(file: [u8]) -> Bool { file.starts_with("#!") and file.has(0) }
