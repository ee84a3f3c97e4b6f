import browser

// Excel needs the byte-order mark to read "µ".
pub fn download_csv(name: Str, text: Str) { Files.download(File(["\u{feff}{text}"], "{name}.csv")) }

pub fn download_text(name: Str, text: Str) { Files.download(File([text], "{name}.txt")) }
