import browser

// Hands the person a file that the page has written.
pub fn download(name: Str, text: Str) { Files.download(File([text], name)) }
