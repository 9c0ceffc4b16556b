// Finds out which of the listed files are packages that can be unpacked, before any is measured.
import cores
import io
import system { FsError }
import ./directory { Flaw }
import ./documents
import ./listing { Document, Listing }
import ./packages { Package }

// What a file turned out to be. One that couldn't be read may or may not be a package.
pub type Packing = plain | unpacked(Package) | as_stored(Flaw) | unread(FsError)

pub fn check_packages(top: io.Folder, listed: Listing) -> List<Packing> {
  claim result.size == listed.files.size
  claim every number, packing in result { fits_in(packing, listed.files[number]) }

  cores.map(listed.files, file => check_file(top, listed, file) catch e { :unread(e.reason) })
}

spec fn fits_in(packing: Packing, file: Document) -> Bool {
  if packing is :unpacked(package) { package.packed_size <= file.on_disk }
}

fn check_file(top: io.Folder, listed: Listing, document: Document) -> Packing fails io.Error {
  claim if succeeds { fits_in(result, document) }

  if document.on_disk == 0 { return :plain }
  file = documents.open(top, document.path(listed.folders, listed.names), document)
  file.read_package(source => {
    if not directory.is_package(source) { return Packing.plain }
    Packing.unpacked(packages.check(source)) catch Flaw(flaw) { :as_stored(flaw) }
  })
}

pub fn package_in(packings: List<Packing>?, file: Size) -> read Package? {
  if (try packings).get(file) is some(:unpacked(package)) { package } else { none }
}

// Gives each unpacked file the size of its content.
pub fn set_sizes(edit files: [Document], packings: List<Packing>?) {
  proved require if packings is some(all) {
    all.size == files.size and every number, packing in all { fits_in(packing, files[number]) }
  }

  claim every number, file in files { is_sized_by(file, package_in(packings, number)) }

  for number, edit file in files {
    file.set_size(package_in(packings, number)?.size else file.on_disk)
  }
}

// A file is measured by its own bytes, or by the content of a package whose parts fit in it.
pub spec fn is_sized_by(file: Document, found: Package?) -> Bool {
  package = found else return file.size == file.on_disk
  file.size == package.size and package.packed_size <= file.on_disk
}
