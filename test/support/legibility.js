// Runs in the page, and measures what's drawn, by the styles that the browser has worked out.
(() => {
  const pen = new OffscreenCanvas(1, 1).getContext("2d", { willReadFrequently: true });
  const style = (element) => getComputedStyle(element);
  const lineage = (element) => (element ? [...lineage(element.parentElement), element] : []);

  // WCAG's relative luminance of an element's background, or of a color that's drawn on that.
  function luminance(element, color = "transparent", opacity = 1) {
    pen.globalAlpha = 1;
    for (const layer of ["white", ...lineage(element).map((it) => style(it).backgroundColor)]) {
      pen.fillStyle = layer;
      pen.fillRect(0, 0, 1, 1);
    }

    pen.globalAlpha = opacity;
    pen.fillStyle = color;
    pen.fillRect(0, 0, 1, 1);
    const [red, green, blue] = [...pen.getImageData(0, 0, 1, 1).data]
      .map((byte) => byte / 255)
      .map((it) => (it <= 0.04045 ? it / 12.92 : ((it + 0.055) / 1.055) ** 2.4));
    return 0.2126 * red + 0.7152 * green + 0.0722 * blue;
  }

  function contrast(element, color, against = element) {
    const opacity = lineage(element).reduce((product, it) => product * style(it).opacity, 1);
    const both = [luminance(against, color, opacity), luminance(against)];
    return (Math.max(...both) + 0.05) / (Math.min(...both) + 0.05);
  }

  function ownWords(element) {
    if (element.matches("input:not([type=checkbox]), select")) return nameOf(element);
    const pieces = [...element.childNodes].filter((it) => it instanceof Text);
    return pieces.map((it) => it.data).join("").trim();
  }

  function nameOf(element) {
    const words = element.ariaLabel ?? (element.labels?.[0] ?? element).innerText;
    return words?.split("\n")[0] || `${element.localName}.${element.getAttribute("class")}`;
  }

  // What's behind a form isn't for reading, and what's a pixel wide is for a screen reader.
  const front = document.querySelector(":modal") ?? document.body;
  const shown = [...front.querySelectorAll("*")]
    .filter((it) => it.checkVisibility({ visibilityProperty: true, opacityProperty: true }))
    .filter((it) => it.getBoundingClientRect().width > 1);
  const matching = (selector) => shown.filter((it) => it.matches(selector));

  return {
    paper: luminance(front),
    texts: shown.filter(ownWords).map((it) => ({
      name: ownWords(it),
      size: parseFloat(style(it).fontSize),
      contrast: contrast(it, style(it).webkitTextFillColor),
      isHeadline: it.matches(".verdict h2, .lot h2, .most b, .amount"),
    })),
    marks: [
      ...matching("svg, .hatched, .dot").map((it) => [it, style(it).color]),
      ...matching("input, select, .beans i").map((it) => [it, style(it).borderTopColor]),
      ...matching(".bar i").map((it) => [it, style(it).backgroundColor]),
    ]
      .filter(([it]) => !it.closest(":disabled, [aria-disabled=true]"))
      .map(([it, color]) => ({ name: nameOf(it), contrast: contrast(it, color, it.parentElement) })),
    controls: matching("button, input, select").map((it) => {
      const box = (it.type == "checkbox" ? it.labels[0] : it).getBoundingClientRect();
      const size = Math.min(box.width, box.height);
      return { name: nameOf(it), size, scheme: style(it).colorScheme };
    }),
  };
})();
