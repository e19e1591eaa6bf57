// Returns the parts of frames that each page has.
pub fn frame_parts(pages: [Page]) -> List<List<Part>> {
  pages.map(page => page.frames.map(frame => frame.part))
}
