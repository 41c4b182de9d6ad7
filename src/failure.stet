// Something that went wrong with a file, the terminal or printing, in words for the user.
pub data Failure { message: Text }
