# One Story, Several Lengths

An HTTP service that keeps a news story's full and shortened editions as editable views of one text,
so corrections reach every edition.
