// A product's page, made from its stored string alone. README.md shows the same markup.

import lowpoly
import markup

const allowance = 2000

// The string has to hold its photo's size.
pub fn html(text: Str, photo_url: Str) -> Html {
  size = lowpoly.size_of(text) else panic("the string keeps its size")
  placeholder = lowpoly.inline_picture(text, allowance)
  """
    <!doctype html>
    <html lang="en">
    <meta charset="utf-8">
    <meta name="viewport" content="width=device-width">
    <title>A product</title>
    <style>
      .product \{ position: relative; max-width: 600px }
      .product .placeholder \{ position: absolute; width: 100%; height: 100% }
      .product .photo \{ position: relative; display: block; width: 100%; height: auto }
    </style>
    <div class="product">
      <img class="placeholder" src="{placeholder}" alt="">
      <img class="photo" src="{photo_url}" width="{size.width}" height="{size.height}" alt="A product">
    </div>
    <p>This line stays where it is when the photo arrives.</p>
    </html>

    """
}
