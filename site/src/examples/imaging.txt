# A made-up library for pictures.

try FileName -> Thumbnail
try Url, Caption -> Poster
try Folder -> Pdf
try FileName -> ShareLink

# Files and streams
type FileName  # A path on disk, such as "cat.jpg".
type InputStream  # Anything that bytes can be read from.
type OutputStream  # Anything that bytes can be written to.
type File extends InputStream, OutputStream  # An open file.
type Download extends InputStream  # The body of a reply, as it arrives.

open(name: FileName) -> File  # Opens a file to read or write.
FileName.parent() -> Folder  # The folder that the file is in.
Folder.list(pattern?: Glob) -> List<FileName>  # The files in a folder.
fetch(url: Url) -> Response  # Sends a GET request.
Response.body() -> Download
OutputStream.close()  # Writes out whatever is left.

# Decoding and encoding
type Image  # Anything that can be drawn.
type Bitmap extends Image  # An image that's made of pixels.
type Drawing extends Image  # An image that's made of curves.
type Format  # JPEG, PNG, WebP and so on.
type Decoder  # Turns one format's bytes into pixels.

sniff(source: InputStream) -> Format  # Tells the format from the first few bytes.
Format.decoder() -> Decoder
Format.encoder(quality?: Quality) -> Encoder
Decoder.decode(source: InputStream) -> Bitmap  # Reads a whole picture into memory.
Encoder.write(image: Bitmap, to: OutputStream)

# Resizing and retouching
type Thumbnail extends Bitmap  # A small preview, sharpened for its size.
type Avatar extends Thumbnail  # A round thumbnail of someone's face.
type Size  # A width and a height, in pixels.
type Face extends Region  # The part of a picture where a face was found.

static Size.preview() -> Size  # 256 by 256.
Image.size() -> Size
Image.thumbnail(within: Size) -> Thumbnail  # Shrinks an image to fit, keeping its shape.
Bitmap.resize(to: Size) -> Bitmap
Bitmap.crop(to: Region) -> Bitmap
Bitmap.grayscale() -> Bitmap
Bitmap.find_face() -> Face  # The largest face in the picture.
Bitmap.trace() -> Drawing  # Finds outlines, and turns them into curves.
Drawing.rasterize(size: Size) -> Bitmap
blend(top: Image, bottom: Image) -> Bitmap  # Lays one image over another.
Thumbnail.round(around: Face) -> Avatar

# Color and lettering
type Poster extends Drawing  # A picture with a headline across it.

Bitmap.palette() -> Palette  # The picture's main colors.
Palette.accent() -> Color  # A color that stands out against the rest.
static Font.system() -> Font
Font.bold() -> Font
typeset(words: Caption, font: Font, ink: Color) -> Headline
Headline.over(background: Image) -> Poster

# Albums
load_all(names: List<FileName>) -> Album
Album.by_date() -> Album
Album.contact_sheet(paper: Paper) -> Layout  # Lays the pictures out in a grid.
static Paper.a4() -> Paper
Layout.to_pdf() -> Pdf

# Sharing
type Credentials  # A user name and a password.
type ApiKey  # Issued on the hosting service's settings page.
type ShareLink extends Url  # An address that anyone can open.

sign_in(credentials: Credentials) -> Session
ApiKey.exchange() -> Token
resume(token: Token) -> Session
Session.upload(image: Image) -> ShareLink  # Puts a picture online.
