test "a page has the placeholder, and then the photo at the size that the string holds" {
  text = "IAleAHBkIEfAAAAqw"
  page = html(text, "mug.jpg")
  expect page.text().contains("""
    <div class="product">
      <img class="placeholder" src="{lowpoly.inline_picture(text, 2000)}" alt="">
      <img class="photo" src="mug.jpg" width="1200" height="900" alt="A product">
    </div>
    """)
  expect not page.text().contains("<script")
}
