// Why a call was refused. A call that fails has changed nothing.
pub table Error | message: Str {
  bad_geometry  | "a volume has to be whole regions of whole blocks, and fewer than 2^32 blocks"
  no_space      | "the volume doesn't have enough free blocks"
  missing       | "there is no such file or folder"
  pinned        | "the file is pinned, so it can't be resized or removed"
  not_pinned    | "the file isn't pinned"
  bad_path      | "a path can't have . or .. in it, and the root can't be made, moved or removed"
  exists        | "something already has that path"
  is_folder     | "that's a folder"
  not_folder    | "that isn't a folder"
  not_empty     | "the folder isn't empty"
  inside_itself | "a folder can't be moved inside itself"
  wrong_volume  | "the file is from a volume with a different id"
}

Error is Shown {
  fn text(self) -> Text { @message }
}
