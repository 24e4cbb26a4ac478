module payouttexts

go 1.24
