// What contrast.py runs in the page.

// For each match that shows, the relative luminance of each of its pixels in a screenshot.
async function luminances(base64, selector) {
  const bytes = Uint8Array.from(atob(base64), character => character.charCodeAt(0));
  const picture = await createImageBitmap(new Blob([bytes]));
  const pen = new OffscreenCanvas(picture.width, picture.height).getContext("2d");
  pen.drawImage(picture, 0, 0);

  const linear = byte => (byte <= 10 ? byte / 255 / 12.92 : ((byte / 255 + 0.055) / 1.055) ** 2.4);
  const boxes = [...document.querySelectorAll(selector)].map(match => match.getBoundingClientRect());
  return boxes.filter(box => box.width > 0).map(({ x, y, width, height }) => {
    const { data } = pen.getImageData(...[x, y, width, height].map(size => size * devicePixelRatio));
    return Array.from({ length: data.length / 4 }, (_, at) => {
      const [red, green, blue] = [...data.slice(4 * at, 4 * at + 3)].map(linear);
      return 0.2126 * red + 0.7152 * green + 0.0722 * blue;
    });
  });
}
