// Why a request was refused. The phone is told the case's name, and nothing changes.
pub type Refusal =
  | unknown_command
  | bad_arguments
  | bad_name
  | bad_length
  | bad_artist
  | bad_title
  | bad_token
  | name_taken
  | party_full
  | too_many_names
  | already_joined
  | not_joined
  | too_many_songs
  | no_such_song
  | not_yours
  | not_host
  | no_such_guest
  | banned
